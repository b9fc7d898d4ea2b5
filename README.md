# One More Cone, Then Go

Four ice cream vans circle an island of parks, where the queues curl into pastel spirals. Each stop has a rule for when a van may drive on, and that rule decides who waits all afternoon. When you arrive, the strawberry van is serving the Lido until it's empty, which won't be before evening.

- **Tap a park** to choose its rule (until it's empty, only those present on arrival, or a fixed number), make it busier, or send it a crowd.
- **Draw a round** by dragging through parks, and **place a stop** on the dotted grass. With a keyboard, tick a van on each stop's card, and choose a spot with the arrows and Enter.
- **Tap a van** to reorder its stops, or to give it the automatic driver, which goes where the most waiting has piled up per minute of travel, and leaves a park to a van that already has it. A tap on a van that's in a park opens the park's card, so use the list of vans for that one.
- **Read the rings.** Each visit adds one around the park, wider and darker for a longer mean wait. A flag stands behind the last person who'll be served, and "Compare parks" ranks the waits.
- **Try a plan.** "Plans" runs the island's rules, rounds and drivers for a whole day, out of sight, and compares any two plans on the same crowds. "Use this plan" goes back to one.
- Drag to pan, and scroll or pinch to zoom, from the grass or from a park's label. A day lasts about seven minutes. Help lists the keys, and can clear the island.

It's written in Stet, and needs a browser with WebGPU. It fits any window from 320 by 360 pixels, or from 568 by 320, with a finger or a mouse.

    stet run      # serves it at http://127.0.0.1:8080
    stet prove    # proves the claims
    stet test     # runs the tests, some of them in Chromium

## The rules, and what's proved

These are proved for every state of the town, by the claims in site/src/rules. In each of the town's seconds, each van acts once, in the order of the list of vans.

- **A van follows each stop's rule exactly.** While the rule says that someone is still to be served, the van stays and sells a cone every 15 seconds. When the rule says that nobody is, it leaves as soon as it has finished the cone in its hand. It never serves a latecomer under "only those present", goes past a fixed number, or runs out of cones.
- **Customers are served in the order they came.** A newcomer joins the back of the line and waits from that second, unless the lawn has 100 people. Each cone goes to the person at the front, from a van that's parked there. While a stop is open, nobody leaves its line without a cone, and nobody stands behind someone who came later.
- **No driver leaves a waiting stop out of a round.** A van turns for home only when each stop on its round is done or has nobody waiting. A stop is done only if the van has finished a visit there since it left the dairy, and since that stop was last drawn or ticked onto the round. It never sets off for a stop that's done, or begins a visit to one that isn't on its round. It loads for one minute at the dairy, and after that it doesn't stay there while someone on its round waits.
- **The automatic driver goes where the most waiting has piled up per minute of travel.** Each time that it sets off, it compares the stops that are still to do and have someone waiting. The waiting is that of everyone in the line, and the travel is from where the van is. It chooses a stop that another van has only if no other is left. Any other driver keeps to the order that was drawn, and passes over no open stop.
- **A drive takes a second for each two meters, and one more.** It starts where the van is, and ends at its stop or the dairy.
- **Cones loaded equal cones sold plus those aboard,** for each van, and the town's totals are the sums of all four. The cones sold also equal the people served, counting stops that have since been removed. Cones are loaded only at the dairy or when a balloon lands, which is ten minutes after a sale has left the van with 45 or fewer.
- **A ring records one visit.** A visit counts just the people whom its van serves, and each one's wait from coming to being served. When the van leaves an open stop, it adds one ring of those, even if that's nobody. A stop's rings change in no other way, except that the oldest makes room.
- **Each change does what it says.** Setting a rule, a popularity, a round or a driver, or placing or removing a stop, has that result and leaves the other stops alone. None of them moves a van or the clock. Changing a van's round never cuts a visit short, or changes a line, a ring, a count of cones or another van. A stop is still to do once it's added to a round, and drawing a round makes all of its stops still to do. No other change alters what's done on a round. A round has only open stops, once each, and no two parks are less than 280 meters apart.

Where the proofs stop:

- They take distances on trust, since those are worked out in floats. A test checks that the distance from each corner to every place on the island is exact.
- They cover what the town does with a change, and not how a control asks for it or how the page shows the result. So it's only tested that ticking or unticking a van changes just that van's round, and leaves its other stops done or to do.
- They cover calls that return. An overflow, or a park with no name left for it, is checked at run time, and panics.

The build also refuses any code that uses the browser's storage, and any control that calls the page's `close_stop` or `start_again` except through `agree`, which answers a question. These are only tested:

- That the whole town does what a plain one does, under generated changes. That's site/src/rules/model.tests, which also covers the automatic driver's ties.
- That everyone on a round is served in the end once people stop coming.
- That real time drives the town without losing or repeating a second.
- That no change makes a van jump in the picture. If its road is bent under it, it veers over.
- That the growing ring and "Compare parks" count each person once.
- That if nobody else comes and nothing is changed, the vans at a stop serve everyone before its farthest flag, and nobody behind it.
- How often people come, that the town refuses a park only where it doesn't fit, that none is on the beach or the dairy, and which round a new stop joins.
- That the keys alone can make each change that a pointer can, and reach every free spot.
- That each question shows first, and only its "Yes" agrees.
- That every button on the main screen's panels can be pressed in each window that fits. site/src/ui/panels.tests tries over a hundred sizes, with each pointer and each tool.
- What taps, drags and pinches do, on the island and its labels, and when the GPU is lost. That's site/src/ui/map.tests.
- That the label which the keys reach is in the window, and that "Compare parks" fits.
- All that's drawn or written on the page. site/src/app.tests opens it on a software GPU, looks in the picture for the parks, rings, lines, vans, flags, balloons, roads and light, reads the text, and checks that the panels keep clear of each other. site/src/draw/figures.tests checks that no flag, van or person hides flags that mark the same person. The page hasn't been tried on a real GPU or a real phone.

## Where the spec was silent

- A van with a fixed number leaves early if the line runs out. It doesn't wait to make up the number.
- A round is a lap from the dairy and back. Someone who comes to a stop after its visit, or after the van has turned for home, waits for the next lap, unless that stop is drawn or ticked again in time. Only the automatic driver passes over empty stops, and it gives a tie to the stop that was drawn first.
- A new rule applies at once, even to a van that's already there. A new round waits until the van has finished its drive or its visit. If that drive was to a stop that's no longer on the round, the van drives on without serving there.
- Drawing a round makes every stop on it still to do, even if it's the round that the van had. That sends no van to the dairy and loads no cones. A visit that's going on, or that ends the van's drive, counts as its call there, and a van that's heading home still gets there. Someone who keeps redrawing can keep a van from its last stops.
- Ticking a van on a stop's card makes just that stop still to do. Reordering, switching the driver, unticking, and placing or removing a stop leave the other stops done or to do, as they were, and a reordered stop keeps its state too. Other vans are never affected.
- Leaving for more cones would break a rule, so the dairy sends them by balloon when a van is down to 45 of its 240. They count as loaded when they land, ten minutes later.
- Nobody gives up waiting, but a lawn holds 100 people, and anyone who finds it full walks on. They're counted in "Found it full", on the stop's card and in "Compare parks", but in no wait and no ring. Removing a stop sends its line home.
- Several vans may share a stop, and each adds its own ring. Those that leave in the same second do so in the order of the list of vans.
- Under a fixed number, each van with a cone still to sell has its flag behind the last person whom the vans now there will serve between them, or at the end of the line if that's nearer. Under the other rules, a flag marks the last person that the rule allows its own van.
- Flags that mark the same person fan out from one spot, and are drawn in front of the vans.
- "Compare parks" opens with the longest recent wait first. In any window from 320 pixels wide, it shows each park's name, wait and "Found it full", and a narrow one scrolls sideways to the rest.
- A stop keeps its last twelve rings. The oldest of twelve shrinks out of sight to make room, but still counts in "Compare parks". The one that's still growing counts everyone served on the visits that are going on there, and everyone in the line.
- In any window that fits, each button on the main screen's panels is wholly in the window, uncovered and at its full size, with or without a tool in hand. An open card or sheet may cover them, and may scroll. A window up to 860 wide and under 450 high has Pause, Play, Hurry and Help along its top.
- In a window up to 1200 wide or 560 high, only the newest notice shows, and it lies over the title, where it covers no panel's button. A tooltip lets a press through.
- A tap on the island presses nothing that appears under the finger, and the next tap works at once. So a tap that opens a card changes no rule, popularity, round or driver, except that a newly placed stop joins its round.
- A drag or a pinch that starts on a label opens no card. A tap or a click on a label, or Enter, opens its park's, whatever lies under it.
- A touch or a drag that's under way when the GPU is lost is forgotten, with any half-drawn round, even if the finger stays down until the island is back. The tool stays in hand.
- When the keys give the focus to a label that isn't wholly in the window, the island pans to it at the same zoom, and aims for the middle half of the window. It doesn't move for a tap, or for a label that's in the window but behind a panel.
- The spots that are offered for a stop are 14 meters apart, so the page may call the island full while a park could still be squeezed in between them.
- A drive's time depends on the straight distance, however the road curves. A van sells its first cone a second after it pulls up.
- "Remove stop", "Start over" and "Clear the island" each ask first, and say what will be lost. Cancel has the focus, and Cancel or Escape changes nothing. The town keeps its pace meanwhile, and the question's count of people waiting keeps up.
- Nothing is saved, so a reload starts over. There's no undo, and the pen replaces a round without asking.

## Stops that are taken

A stop is taken while another van is serving there or driving to it, whichever driver that van has. A drive to a stop that's no longer on the van's round doesn't count, but a visit that's going on does.

- **Each time that an automatic driver sets off, it passes over the stops that are taken,** and chooses among the others by waiting per minute of travel, with the same ties. It doesn't turn back if another van makes for the same stop. Vans that set off in the same second choose in the order of the list, and each sees what those before it chose. It's the same in a trial.
- **If the only stops that are still to do and have someone waiting are taken, it goes to the best of those.** Passing over them all would send it home, or keep it at the dairy, while people on its round wait, and SPEC.md's rule that it never leaves a waiting stop out of a round comes first. So automatic vans can still meet at the end of a lap, or when they outnumber the parks where people wait.
- **Its card names the van that has a stop,** as in "Blueberry has it", in place of the figure per minute. If several have it, that's the first in the list. "Serving", "on its way" and "done" come before that.

These are proved, within the same limits as the town's rules:

- **Which stops are taken,** that each van sees the choices made before it in the same second, and that no van turns back.
- **Passing over a stop never makes it done, and never takes it off the round.** Nor does it send a van home, or keep it at the dairy, while someone waits at a stop that's still to do.
- **An ordinary driver takes no notice of other vans, and nor does an automatic one whose stops no other van has.**

The ties, and what the card and Help say, are only tested. So is the gain: with all four vans automatic at all eight parks, and "those present" everywhere, a trial's mean wait is 19.8 minutes, where vans that ignored each other had 42.7.

## Plans

A plan is every stop's rule, and every van's round and driver. The key for "Plans" is T.

- **A trial is one day,** from 1 pm to 10 pm, with the present parks and popularities, empty lines, and full vans at the dairy. People come as often as usual, but never by "Send 30 more". A stop that's placed again is a new park, even if it gets the old one's name.
- **Waits count those served, and those still waiting as if served at 10 pm.** The island's mean is over people. Means and longest waits are in minutes, rounded down to a tenth, and a change is the difference between the two numbers that show. With nobody to count, a wait is a dash, and has no bar.
- **Six results are kept,** and a seventh is refused until one is forgotten. Trying a kept plan with the same parks and popularities just shows it, even when six are kept. Numbers aren't reused until "Start over" or "Clear the island" forgets them all. Their questions mention plans once any has been tried.
- **A comparison runs from the lower number to the higher.** After a trial, it's of the plan that was tried and the newest other. If one of the two is forgotten, the newest other takes its place. The parks that gained come first, then those that paid, each with the largest change on top. Two parks with one name are marked "(earlier)" and "(later)". A plan that's kept alone has single bars. Each plan's full figures are in a table below them, which scrolls sideways in a narrow window.
- **"Use this plan"** sets the rules, rounds and drivers, and leaves out stops that have been removed since. Those placed since keep their rules, and each joins one round as a new stop does, oldest first. A van whose round ends up different counts as having had it drawn, and any other keeps what it has done. The sheet then closes, to show the island.
- **It says "The island now follows Plan 1." only when the island has just the plan's stops,** so that every rule, round and driver is the plan's. Otherwise it says "The island follows Plan 1 where it can.", then "Removed since: 1 stop." for the plan's stops that are gone, then "Placed since: 2 stops." for those that the plan doesn't have. A sentence whose count is 0 is left out.
- **It asks first unless the present plan is kept.** Popularities are no part of a plan, so changing one doesn't make it ask. Placing or removing a stop does.

These are proved, in site/src/plans, within the same limits as the town's rules:

- **A park with the same popularity gets the same people at the same seconds in every trial.** At each second, how many have come to it depends only on which park it is and its popularity.
- **Those who came equal those served, plus those who found it full, plus those still waiting,** in each park and in total. "Came" is also the number that the park drew in the nine hours. A total is the sum of the parks that go into it, and a mean is rounded down to a tenth.
- **At most six plans are kept, and no number is reused until you start again.** A trial is refused only if it's new and six are kept. Trying a plan keeps it with its trial's figures, drops no other, and never keeps it twice for the same crowds. "Forget" drops just the one.
- **Using a plan changes only rules, rounds and drivers.** The plan's open stops get its rules, and its rounds in its order. A newer stop keeps its rule, and ends up on just one round. A round that ends up different is all still to do, and any other van keeps what it has done. No popularity, line, ring or count of cones changes, and no van moves.
- **After using a plan, every rule, round and driver is the plan's just when the counts of stops removed since and placed since are both 0.**

**Trying, comparing and forgetting change nothing on the live island, not even who comes next.** Their code can read the town but can't change it, and never sees the live crowds. That the sheet's controls call nothing else is tested. The build refuses any control that calls the page's `use_plan` except through `ask_to_use` or `agree`.

These are only tested:

- That a trial follows the plan's rules, rounds and drivers, and that the whole island's figures take in every park.
- That a trial's waits are right, which is checked against a plain count of each line at each second, and that its people come as often as the live town's.
- Which round a newer stop joins, when "Use this plan" asks, and that starting again forgets the plans.
- That the message after "Use this plan" goes by those two counts, and the numbers that it gives.
- All that the sheet shows, including the bars and the differences.

## The code

In site/src, rules/ is the town in whole numbers. crowds.stet brings the people, world.stet runs the town in real time, plans/ tries, keeps and compares plans, draw/ has the shaders, starting from picture.stet, and ui/ has the panels and the tools. There are no images: each shape is cut out of a quad by its distance from the pixel.

The page uses Stet's look, icons, dialog, toasts, tooltips, shortcuts, data_table, sortable and gestures. It leaves out extra/zoomable, which scales markup, because the canvas has to be drawn again at each zoom to stay sharp. extra/gestures moves its camera instead. The questions use dialog's AlertDialog and not its `confirm`, whose words can't change while it shows. The bars in "Plans" are plain markup, since Stet has no part for charts. A trial runs on the page's own thread, where it takes about a twentieth of a second.

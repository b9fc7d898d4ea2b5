# One More Cone, Then Go

Four ice cream vans circle an island of parks, where the queues curl into pastel spirals. Each stop has a rule for when a van may drive on, and that rule decides who waits all afternoon. This page lets you change the rules and the vans' rounds, and see who gains and who pays.

It's written in Stet, and needs a browser with WebGPU.

    stet run      # serves it at http://127.0.0.1:8080
    stet prove    # proves the claims
    stet test     # runs the tests, many of them in Chromium

## An example

When you arrive, the strawberry van is serving the Lido until it's empty, which won't be before evening. Meanwhile its other two parks wait for hours. Here's how to find a better plan.

1. Run `stet run`, and open http://127.0.0.1:8080.
2. Press "Plans", and then "Try this plan", which runs a whole day out of sight. It's kept as Plan 1, with a mean wait of 39.1 minutes. Press "Done".
3. Click the Lido. On its card, choose "only those present on arrival", and tick Mint.
4. Press "Plans" and "Try this plan" again. The sheet now compares the two plans on the same crowds.

| | Plan 1 | Plan 2 |
|-|-|-|
| The island's mean wait | 39.1 min | 24.2 min |
| Duck Pond's | 258.2 min | 17.6 min |
| The Bandstand's | 248.4 min | 17.5 min |
| The Lido's | 18.2 min | 17.9 min |
| Found it full | 257 people | 142 people |

The other five parks don't change. To go back, press "Use this plan" under Plan 1.

## Using the page

- **Tap a park** to choose its rule, make it busier, or send it a crowd. A van there serves until it's empty, only those present on arrival, or a fixed number.
- **Tap a van** to reorder its stops, or to give it the automatic driver. A tap on a van that's in a park opens the park's card, so use the list of vans for that one.
- **Draw a round** by dragging through parks, and **place a stop** on the dotted grass. With a keyboard, tick a van on each stop's card, and choose a spot with the arrows and Enter.
- **Read the rings.** Each visit adds one around the park, wider and darker for a longer mean wait. A flag stands behind the last person who'll be served, and "Compare parks" ranks the waits.
- **Drag to pan, and scroll or pinch to zoom.** A day lasts about seven minutes. Help lists the keys, such as T for "Plans", and can start over or clear the island.

## Rules that always hold

These are proved, within the limits under "What's proved, and what's only tested".

### The town

In each of the town's seconds, each van acts once, in the order of the list of vans, and sees what those before it did.

- **A van follows each stop's rule exactly.** While the rule says that someone is still to be served, the van sells a cone every 15 seconds, starting a second after it pulls up. Otherwise it finishes the cone in its hand and leaves. It never serves a latecomer under "only those present", goes past a fixed number, or waits to make that number up. A new rule applies at once, even to a van that's already there.
- **Customers are served in the order they came.** A newcomer joins the back of the line and waits from that second, unless the lawn already has 100 people. Each cone goes to the person at the front, from a van that's parked there. Nobody leaves a line without a cone, except that removing a stop sends its line home.
- **No driver leaves a waiting stop out of a round.** A round is a lap from the dairy and back. A van turns for home, or stays there after loading, only when each stop on its round is done or has nobody waiting. It sets off only for a stop that's still to do, and begins a visit only to one that's on its round.
- **A stop is done once the van has finished a visit there.** It's still to do again when the next lap begins, when it's added to that van's round, or when a round is drawn through it for that van, even the same round. Nothing else changes which stops are done. So someone who comes after the visit, or after the van has turned for home, usually waits for the next lap.
- **Each driver chooses its next stop by its own rule.** The ordinary driver keeps to the order that was drawn, calls at empty stops too, and ignores other vans. Each time that the automatic driver sets off, it looks at the stops that are still to do and have someone waiting. It goes where everyone's waiting adds up to the most per minute of travel from where it is.
- **The automatic driver passes over a stop that's taken, unless only those are left.** A stop is taken while another van is serving there, or is driving to it and still has it on its round. If only taken stops are left, the driver goes to the best of them, since it may not leave one out. No van turns back.
- **Driving and loading take their exact time.** A drive starts where the van is, and ends at its stop or the dairy. It takes a second for each two meters of straight distance, and one more. Filling up to 240 cones at the dairy takes a minute.
- **Cones loaded equal cones sold plus those aboard,** for each van and in the town's totals. The cones sold also equal the people served, counting removed stops. No van runs out, because once a sale leaves it 45 or fewer, a balloon lands with more ten minutes later. Cones are loaded only then, or at the dairy.
- **A ring records one visit.** Vans may share a stop, and each adds its own ring as it leaves. The ring has just the people whom that van served, even if that's nobody, with each one's wait from coming to being served. A stop keeps its last twelve rings, and they change in no other way.
- **Each change does what it says.** Setting a rule, a popularity, a round or a driver, or placing or removing a stop, leaves the other stops alone, and moves no van and no clock. A new round changes no line, ring, count of cones or other van. Its van first finishes the drive or the visit that it's on, even a drive home, and that visit counts for the new round. A round has only stops that exist, once each, and parks are at least 280 meters apart.

### Plans

A plan is every stop's rule, and every van's round and driver. A trial runs a plan for one day, from 1 pm to 10 pm.

- **Trying, comparing and forgetting change nothing on the live island,** not even who comes next.
- **A park with the same popularity gets the same people at the same seconds in every trial.**
- **Those who came equal those served, plus those who found it full, plus those still waiting,** in each park and in total. "Came" is the number that the park drew in the nine hours. A total is the sum of its parks, and a mean is rounded down to a tenth of a minute.
- **At most six plans are kept, and no number is reused until you start again.** Trying a plan keeps it with its figures, and drops no other. It's never kept twice for the same parks and popularities, and is refused only if it's new and six are kept. "Forget" drops just the one.
- **Using a plan changes only rules, rounds and drivers.** The plan's stops that are still there get its rules, and its rounds in its order. A stop that was placed since keeps its rule, and ends up on just one round. A round that ends up different counts as drawn, and any other van keeps what it has done. The island then follows the plan exactly just when no stop has been removed since or placed since.

## The other rules

### Stops and rounds

- A park can't be on the beach or the dairy. The spots that are offered are 14 meters apart, so the page may call the island full while a park could still be squeezed in.
- A new stop joins a van that has no round, or else the round that it lengthens least. A stop that's placed again is a new park, even if it gets the old one's name.
- Ticking or unticking a van on a stop's card changes just that van's round. The pen replaces a whole round without asking, and someone who keeps redrawing can keep a van from its last stops.
- Anyone who finds a lawn full walks on. They're counted in "Found it full", on the stop's card and in "Compare parks", but in no wait and no ring.
- The automatic driver gives a tie to the stop that was drawn first. Its card shows each stop's figure per minute, or else the first van in the list that has the stop, as in "Blueberry has it". "Serving", "on its way" and "done" come before either.
- No change makes a van jump in the picture. If its road is bent under it, it veers over.

### Rings and flags

- The ring that's still growing counts everyone served on the visits that are going on, and everyone in the line. The oldest of twelve rings shrinks out of sight, but still counts in "Compare parks". That table counts each person once, and opens with the longest recent wait first.
- Under a fixed number, each van with a cone still to sell flags the last person whom the vans there will serve between them, or the end of the line if that's nearer. Under the other rules, it flags the last person whom the rule allows it. Flags that mark the same person fan out from one place, in front of the vans.

### The "Plans" sheet

- A trial starts with the present parks and popularities, empty lines, and full vans at the dairy. People come as often as usual, but never by "Send 30 more".
- Waits count those served, and those still waiting as if served at 10 pm. The island's mean is over people. Longest waits are rounded as means are, and a change is the difference between the two numbers that show. With nobody to count, a wait is a dash, and has no bar.
- Trying a kept plan with the same parks and popularities just shows it. After a trial, the sheet compares that plan with the newest other, and if one of the two is forgotten, the newest other takes its place. A plan that's kept alone has single bars.
- A comparison runs from the lower number to the higher. The parks that gained come first, then those that paid, each with the largest change on top. Two parks with one name are marked "(earlier)" and "(later)". Each plan's full figures are in a table below.
- "Use this plan" has each newer stop join a round as a new stop does, oldest first, and then closes the sheet. If the island follows the plan exactly, it says "The island now follows Plan 1." Otherwise it says "The island follows Plan 1 where it can.", then "Removed since: 1 stop." and "Placed since: 2 stops.", leaving out a count of 0.

### Questions

- "Remove stop", "Start over" and "Clear the island" each ask first, and say what will be lost. The last two also forget the plans and their numbers, and mention that once any has been tried.
- "Use this plan" asks first unless the present plan is kept. Changing a popularity doesn't make a new plan, but placing or removing a stop does.
- Cancel has the focus, and Cancel or Escape changes nothing. The town keeps its pace meanwhile, and the question's count of people waiting keeps up.
- Nothing is saved, so a reload starts over. There's no undo.

### Pointers and keys

- The keys alone can make each change that a pointer can, and reach every free spot.
- A tap on the island presses nothing that appears under the finger, and the next tap works at once.
- A tap, a click or Enter on a label opens its park's card, whatever lies under it. A drag or a pinch can start on a label too, and opens no card.
- A second finger or Escape rubs out a round that's being drawn. If the GPU is lost, any touch or drag is forgotten, with its half-drawn round, even if the finger stays down. The tool stays in hand.
- When the keys reach a label that isn't wholly in the window, the island pans at the same zoom, aiming for the middle half of the window. It doesn't move for a tap, or for a label that's only behind a panel.

### Windows

- The page fits any window from 320 by 360 pixels, or from 568 by 320, with a finger or a mouse. Each button on the main screen's panels is then wholly in the window, uncovered and at its full size, whatever tool is in hand. An open card or sheet may cover them, and may scroll.
- A window up to 860 wide and under 450 high has Pause, Play, Hurry and Help along its top.
- In a window up to 1200 wide or 560 high, only the newest notice shows, over the title. A tooltip lets a press through.
- "Compare parks" always shows each park's name, wait and "Found it full". In a narrow window, it and a plan's table scroll sideways to their other columns.
- The town stands still while its tab is hidden.

## What's proved, and what's only tested

The rules that always hold are proved for every state of the town, by the claims in site/src/rules and site/src/plans. The one exception is that a trial leaves the live island alone, which holds because its code can only read the town, and never sees the live crowds. The build also refuses any use of the browser's storage, and any control that removes a stop, replaces the island or uses a plan without going through the code that asks first.

The proofs stop in these places:

- They take distances on trust, since those are worked out in floats. A test checks that the distance from each corner to every place on the island is exact.
- They cover calls that return. An overflow, or a park with no name left for it, is checked at run time, and panics.
- They cover what the town does with a change. That each control asks for the right change and nothing else, and that the page shows the result, is only tested.
- They cover a trial's counts of people. It's only tested that a trial follows the plan's rules, rounds and drivers, that the whole island takes in every park, and that the waits match a plain count of each line at each second.

The other rules are only tested, and so is all that's drawn or written on the page. The page has been tried in Chromium on a software GPU, and never on a real GPU or a real phone. Tests also check these:

- The whole town does what a plain one does, under generated changes. That one is in site/src/rules/model.tests.
- Everyone on a round is served in the end, once people stop coming.
- People come as often as a park's popularity says, live and in a trial, and real time drives the town without losing or repeating a second.
- A park is refused only where it doesn't fit.
- If nobody else comes and nothing is changed, the vans at a stop serve everyone before its farthest flag, and nobody behind it.

## The code

| In site/ | What's there |
|-|-|
| src/app.stet | The page starts here. |
| src/rules/ | This is the town, in whole numbers. Van.step's claims are grouped by the rules above. |
| src/crowds.stet, src/world.stet | These bring the people, and run the town in real time. |
| src/plans/ | This tries, keeps and compares plans. A trial takes about a twentieth of a second, on the page's own thread. |
| src/draw/ | These are the shaders, starting from picture.stet. There are no images. |
| src/ui/ | These are the panels, the cards and the sheets. pointer.stet follows gestures, and tools.stet acts on them. |
| main_screen.css | This places the panels in each layout. |

Each part's tests are beside it, in a .tests file of the same name. Those of the picture are in src/draw/picture.tests, of gestures in src/ui/map.tests, of the keys in src/ui/commands.tests, and of window sizes in src/ui/window_sizes.tests.

The page uses Stet's look, icons, dialog, toasts, tooltips, shortcuts, data_table, sortable and gestures. It leaves out extra/zoomable, which scales markup, because the canvas has to be drawn again at each zoom to stay sharp. The questions use dialog's AlertDialog and not its `confirm`, whose words can't change while it shows. The bars in "Plans" are plain markup, since Stet has no part for charts.

# Reviews

## 2027-01-09, of 0184d0d

One bug, in the layout. I found no wrong answer from the town's rules or from plans.

### Bug: in a short window on a touch screen, "Plans" and "Compare parks" can't be tapped

- **Input:** open the page on a touch screen at 360 by 360, about half of a phone's split screen, and tap "Plans". In a test, call `add_touch_screen()` and `resize(360, 360)` before `visit("/")`.
- **Right answer:** the sheet opens. README.md says that the panels fit windows from 320 pixels wide and 360 high, and a phone has no T or C key to fall back on.
- **What happened:** the column with Pause, Play, Hurry and Help lies over the right end of the tools. It hides "Plans" wholly, and a tap there lands on Help. At 320 by 360 it hides "Compare parks" too.
- **Nearby sizes:** on a touch screen, that column runs 10 pixels off the bottom of each window 360 high that I tried, such as 640 by 360, and overlaps the tools at 412 by 400. With a mouse at 320 by 360, it overlaps them by 44 by 18 pixels.

### For the owner to decide

I saw each of these. They look deliberate, but could hurt a user.

1. **Should automatic vans still travel in a pack when only taken stops are left?** The ticket says to pass over any taken stop, and README.md makes this exception. With four automatic vans and "those present" at all eight parks, 19 of a trial's 191 drives to a stop were to one that another van had. With just the Old Fort and Duck Pond on their rounds, 145 of 195 were, and 41 of 191 visits sold nothing. Each of those visits still takes one of the stop's twelve rings.
2. **Should more of what can't be undone ask first?** One click on "Forget" drops a kept plan. One click after "Have every stop serve" replaces every stop's rule. With the pen in hand, one tap on a park replaces the van's whole round with that park. A reload loses the island and all its plans.
3. **Should "Use this plan" say when it can't follow the plan?** Try the opening's plan, remove the Lido, place a stop in the same spot, which is named "The Lido" again, and use Plan 1. The page says "The island now follows Plan 1.", but the Lido is on Mint's round with "those present", where Plan 1 had Strawberry and "until empty".
4. **Should a phone on its side be supported below 360 high?** On a touch screen at 800 by 320, Help is off the screen, and with it "Start over" and "Clear the island".
5. **Should a tap on a van in a park open the van's card?** README.md says "Tap a van", but a tap on Strawberry at the Lido opens the Lido's card. The list of vans does open the van's.

### What I tried

All but the counts in question 1 were in Chromium, on the software GPU. Nothing was tried on a real GPU or phone.

- **The most work:** 11 and 14 parks, each with a popularity of 300 and four automatic vans, in a trial and live for one or two days. The cones balanced, the cones sold equaled the parks' "Served", and nothing panicked, even after losing the GPU.
- **Changes under way:** removing a stop that a van was serving, ending a drawn round over a panel, reordering by the keys and canceling that, setting every rule with a card open, and pressing shortcuts behind a dialog.
- **Plans:** a double click and a double tap on "Forget", which each drop just one, forgetting one of the two that were compared, and trying and using a plan on an empty island.
- **The screen:** twelve sizes of window, with a mouse and with a touch screen, and dark mode.
- **The proofs:** in a scratch copy, all 186 claims still passed with four slips planted. A trial ran other rounds and drivers than the plan's, the island's figures left out some parks, ticking a van redrew its whole round, and unticking one changed another van's. So README.md shouldn't call those proved.

## 2027-01-09, a second review, of c51335d

Two bugs, both with a finger on the island itself, which no test tries. The code hasn't changed since the review above, so its bug and its questions are still open.

### Bug: on a phone, tapping a park to open its card can change its rule or popularity

- **Input:** open the page on a touch screen at 390 by 844, and tap once in the middle of the Bandstand's lawn. In a test, call `add_touch_screen()` and `resize(390, 844)` before `visit("/")`, and then `finger_down(css("canvas"), 250.0, 581.0)` and `finger_up()`.
- **Right answer:** the Bandstand's card opens, and its rule is still "until it's empty". README.md says "Tap a park to choose its rule", and nothing has been chosen yet.
- **What happened:** the card opens under the finger, and the same tap also presses the control that appears there. The rule becomes "only those present on arrival". A tap at 250, 600 makes it "15 at a time". Nothing says that it changed, and there's no undo. The vans then follow a rule that nobody chose, and "Try this plan" tries it.
- **Other ways to see it,** at the same size:
  - Drag the island down 30 pixels, and tap the Bandstand at 250, 650. Its popularity goes from 40 to 200.
  - Remove the Bandstand, and place a stop by a tap at 250, 610. It starts with "15 at a time", where a new stop should have "those present". By a tap at 250, 655, it starts with a popularity of 200, not 50.
  - Pan and zoom until the mint van is at 150, 670, and tap it. It gets the automatic driver.
- **Other sizes:** the Bandstand's rule also changed at 360 by 740 and 390 by 664. Taps in the middle of the parks changed nothing at five sizes from 667 to 1180 wide.

### Bug: if the GPU is lost while a finger is down, the island ignores taps and the pen afterward

This takes unlucky timing, so it should be rare.

- **Input:** on the same screen, put a finger on the island, call `lose_gpu()`, and lift the finger three seconds later, while the page says that it needs WebGPU. Wait eight seconds for the island to come back. Tap the Duck Pond's lawn at 206, 295. Then choose "Draw a round", and drag from the Lido at 107, 466 to the Duck Pond.
- **Right answer:** the Duck Pond's card opens, and Mint gets the round. Both happen if no finger was down when the GPU went.
- **What happened:** three taps in a row open nothing. The drag moves the view, and Mint still has no round. "Start over" doesn't mend it, and a reload loses the island and its plans. With a mouse in place of the finger, the next click works.

### For the owner to decide

1. **Should a drag or a pinch work when it starts on a park's label?** README.md says "Drag to pan, and scroll or pinch to zoom". A finger that's dragged 100 pixels from the Lido's label does nothing, and a pinch with one finger on that label pans without zooming. The labels are about as wide as the lawns on a phone.

### What I tried

It was all in Chromium, on the software GPU, and not on a real phone. I saw both bugs through `test_tabs`, and again in the built site with touches sent straight to Chromium, so they don't come from the tests' fakes. I found nothing wrong in these:

- **Fingers:** panning, pinching, drawing a round, pinching with the pen in hand, and drawing again after a canceled touch.
- **Plans:** choosing the two to compare by the keys, forgetting each of them, and trying a forgotten plan again. Holding Enter on "Forget" drops one plan, and holding it on "Remove stop" removes nothing.
- **A trial's crowds:** for 40 parks at a popularity of 300, the numbers who came were within chance of the 1,888 expected, and parks with neighboring ids didn't get their people together. Nobody came at 0.
- **Time:** after three days at "Hurry" at 320 by 568, the cones balanced, and those sold equaled the parks' "Served". Ten minutes in a hidden tab didn't run the town on.
- **Odd screens and steps:** windows from 8 by 8 to 5120 by 1440, pixel ratios from 0.5 to 3, and up to 400 random steps at a phone's size gave no error. "Compare parks" opens sorted by wait again after another sort.

As the issue asked, I didn't check again what README.md calls proved.

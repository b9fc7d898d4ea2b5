# Reviews

## 2027-01-09, of 0184d0d

One bug, in the layout. I found no wrong answer from the town's rules or from plans.

### Bug: in a short window on a touch screen, "Plans" and "Compare parks" can't be tapped

- **Input:** open the page on a touch screen at 360 by 360, about half of a phone's split screen, and tap "Plans". In a test, call `add_touch_screen()` and `resize(360, 360)` before `visit("/")`.
- **Right answer:** the sheet opens. README.md says that the panels fit windows from 320 pixels wide and 360 high, and a phone has no T or C key to fall back on.
- **What happened:** the column with Pause, Play, Hurry and Help lies over the right end of the tools. It hides "Plans" wholly, and a tap there lands on Help. At 320 by 360 it hides "Compare parks" too.
- **Nearby sizes:** on a touch screen, that column runs 10 pixels off the bottom of each window 360 high that I tried, such as 640 by 360, and overlaps the tools at 412 by 400. With a mouse at 320 by 360, it overlaps them by 44 by 18 pixels.

### For the owner to decide

I saw each of these. They look deliberate, but could hurt a user.

1. **Should automatic vans still travel in a pack when only taken stops are left?** The ticket says to pass over any taken stop, and README.md makes this exception. With four automatic vans and "those present" at all eight parks, 19 of a trial's 191 drives to a stop were to one that another van had. With just the Old Fort and Duck Pond on their rounds, 145 of 195 were, and 41 of 191 visits sold nothing. Each of those visits still takes one of the stop's twelve rings.
2. **Should more of what can't be undone ask first?** One click on "Forget" drops a kept plan. One click after "Have every stop serve" replaces every stop's rule. With the pen in hand, one tap on a park replaces the van's whole round with that park. A reload loses the island and all its plans.
3. **Should "Use this plan" say when it can't follow the plan?** Try the opening's plan, remove the Lido, place a stop in the same spot, which is named "The Lido" again, and use Plan 1. The page says "The island now follows Plan 1.", but the Lido is on Mint's round with "those present", where Plan 1 had Strawberry and "until empty".
4. **Should a phone on its side be supported below 360 high?** On a touch screen at 800 by 320, Help is off the screen, and with it "Start over" and "Clear the island".
5. **Should a tap on a van in a park open the van's card?** README.md says "Tap a van", but a tap on Strawberry at the Lido opens the Lido's card. The list of vans does open the van's.

### What I tried

All but the counts in question 1 were in Chromium, on the software GPU. Nothing was tried on a real GPU or phone.

- **The most work:** 11 and 14 parks, each with a popularity of 300 and four automatic vans, in a trial and live for one or two days. The cones balanced, the cones sold equaled the parks' "Served", and nothing panicked, even after losing the GPU.
- **Changes under way:** removing a stop that a van was serving, ending a drawn round over a panel, reordering by the keys and canceling that, setting every rule with a card open, and pressing shortcuts behind a dialog.
- **Plans:** a double click and a double tap on "Forget", which each drop just one, forgetting one of the two that were compared, and trying and using a plan on an empty island.
- **The screen:** twelve sizes of window, with a mouse and with a touch screen, and dark mode.
- **The proofs:** in a scratch copy, all 186 claims still passed with four slips planted. A trial ran other rounds and drivers than the plan's, the island's figures left out some parks, ticking a van redrew its whole round, and unticking one changed another van's. So README.md shouldn't call those proved.

# Reviews

The four bugs below have been fixed, and the owner has settled the questions. README.md says what holds today.

## 2027-01-08, at d4ba223

Two small bugs. No lost plan, panic or wrong figure was found.

### Bugs

**1. Going back to the pinned plan can send a van to the middle of its new round.** It happens when the same change removes the dock that the van was heading for. At 09:00 on day 1, with the clock paused:

1. Try the first plan, and pin it.
2. Add a dock at Summit & 2nd.
3. Clear the Plum van's round, and give it Summit & 2nd, Summit & 5th. It's now heading for Summit & 2nd.
4. Press "Go back to the pinned plan", and then Play.

- **The right answer:** it heads for Quay & 7th, the first stop. Going back is one change, the van's dock isn't on the new round, and the round hasn't lost just that stop. README.md gave that rule, and called it proved. With Summit & 8th in place of Summit & 2nd in step 3, the van does go there, and takes 12 at 09:17.
- **What it did:** it drove empty to Summit & 5th, the fourth stop, and moved none at 09:15. It reached Quay & 7th at 09:46.

Through 3,600 random Undos and changes from one whole plan to another, made on the town without the page, a van went elsewhere in 1,752 of the 8,781 cases that called for the first stop. No bike is lost, and no report is affected.

**2. The wide report still has the stray grey patches.** In a window of 1,300 by 720, try a week and point at a dock's row. Nothing should be drawn outside the table, since the owner had the same patches removed from the narrow report. There's a grey one beyond each end of the row.

### For the owner to decide

- **Should a van that's handing in ignore the forecast?** This is README.md's open question. Clearing the loaded Plum van every ten minutes for two days, it left none at its first dock in 25 of 139 tries, all between 03:40 and 07:50. In two of those it took one. Cleared at 06:50 on day 2 with 8, it takes a ninth from Quay & 7th, while the panel says that it's handing in.
- **With nine docks, handing in can take 13 hours.** Open with docks at Orchard & 3rd, Rope Walk & 14th, Orchard & 15th, Belvedere & 2nd, 12th and 15th, Terrace & 13th, Skylark & 14th and Ladder & 12th. Have the first three be the vans' only stops, in that order, and clear all three rounds at 23:00 on day 1. That was the worst that a search found, and every van was empty in the end.
- **Should a van with one stop hand in too?** With just Quay & 9th, the Blue van fills up and stays there, and moves no bike at 7,195 of its 7,199 stops in the week. Then 3,998 people get a bike in place of 4,152, which is nearly the harm that the ticket was about. The advocate calls it idle, but the ticket says that vans with rounds work as before.

### What was tried

- **On the town:** handing in under 900 random and clustered plans, and a search for slower ones. The 216 bikes at every tick through those 3,600 changes, and that none of them moves a van. A way between every pair of corners. The longest ride under 30 plans, which was under six hours.
- **On the page:** trying and pinning twice, replacing the pin, and Start over with a report open. A full browser with a hidden tab and a second one. Keys behind the Start over dialog, Undo during a drag, a drag that ends off the map, and right and double clicks. Losing the GPU and getting it back, and a phone in dark mode.
- **Served, in Chromium:** coming back to the page after another tab had changed the plan, and trials of ten extreme plans, each of which took under a second.
- **Not tried:** a real GPU, or any other browser.

## 2027-01-08, a second look, at 59df4f9

Two more small bugs, both in what the page shows. No lost plan, panic or wrong figure was found. The code hasn't changed since the review above, so its two bugs still stand.

### Bugs

**3. On an upright phone, tapping a dock opens its forecast out of sight.** Open the page in a touch window of 390 by 844, and tap Quay & 9th, as the hint says: "Click a dock to see its forecast".

- **The right answer:** the card is in sight, as it is on a phone on its side, or while a report is open. README.md says "Click it to see the six hours of rises and falls", and that a dock's card opens in sight in windows from 320 pixels wide. Its test tries that only with a report open.
- **What it did:** the card began 929 pixels down, below the foot of the window, and the panel didn't scroll. The dock was marked on the map and the hillside, but nothing said that there was a card to scroll to.

None of the card showed in any of eight upright windows, from 320 by 568 to 744 by 1,133, or at 1,024 by 500. At 1,280 by 550, only its top 35 pixels did. At 1,300 by 720, with Keys open and the panel scrolled to its foot, it opened above the top of the window.

**4. The hills' names are written across some docks' numbers.** From the first plan, in a window of 1,300 by 720, add a dock at Skylark & 13th.

- **The right answer:** its number can be read, like any other's. README.md says that a dock on any corner is in sight.
- **What it did:** its white 0 was lost in the white "W" of "Windmill Heights", which covered the middle of the dial.

That name crosses the number at Skylark & 14th too, as "Castle Hill" does at Skylark & 2nd, and "Observatory Rise" at Skylark & 6th. The docks still work.

### For the owner to decide

- **Is the forecast near enough?** README.md and the card both say that it counts trips that will find no bike, and this is what that costs. With the first docks and no rounds, at 06:00 on day 3, Quay & 9th expects 49 overflows in six hours, and riders meet it full 12 times. Over a trial's week, forecasts taken every six hours add up to 1,927 overflows against 1,083 real ones, and 1,910 shortages against 2,468. A van weighs the two alike.
- **Should a very quick drag pick up the docks that it passes over?** At 390 by 844, trace the six docks from Rope Walk & 2nd along the waterfront to Rope Walk & 14th with a van in hand. In 12 even moves the round has all six. In 9, which is 0.15 seconds at 60 frames a second, it lacks Rope Walk & 5th and Quay & 9th. A device with fewer frames might do that to a slower drag.
- **Should the advocate ask for docks when all 24 are placed?** "Add some near the red dots" came up within two days under 8 of 16 random plans that had 24, though no dock can be added until one is removed. Its "Most walkers have no dock in reach" can also be said of just half, such as 113 of 226.

### What was tried

All but the figures on the forecast and the advocate came from the built site, served to Chromium.

- **The map against the report,** since one runs as JavaScript and the other as Wasm. Under six plans, every dock had just the report's bikes at 05:00 on days 2 and 9.
- **Two tabs, against a separate model of the plan and of each tab's Undo.** They agreed through 948 random steps, which took in edits, Undo, pinning, going back, reloads and Start over.
- **Limits:** 1,005 changes gave exactly 1,000 Undos. After 100 city days there were still 216 bikes, and the heap was still about 7 MB.
- **Failures:** a trial with the server down and then back, trials restarted and closed midway with a plan pinned, storage that's blocked outright, and Start over after a damaged plan.
- **Input and picture:** the Tab order, held keys, the focus after a button goes, and a broad finger on the northern and southern docks in six phone windows. A cluster of docks on the hills, and a window 2,560 by 600 at night.
- **Not tried:** a real phone, a real GPU, a screen reader, or any other browser.

### The gate can fail with no fault in the page

With only this file changed, two of four full runs of the tests failed with "waited 30000 ms for load", at `page/map.tests:116` and `:79`. The cause wasn't found, and no test was changed.

- **It's a stall, and not a slow load.** In the one that was logged, Chromium was handed the page's script, and the tab then fell silent without running it or painting. The other 89 loads of that run took at most 5.4 seconds.
- **The one lead:** both were loads with a touch screen, just after the mouse's run of the test of 13 windows (`page/map.tests:79`). That sequence didn't stall in over 30 more tries, most of them with fewer tools, and nor did some 900 other loads.

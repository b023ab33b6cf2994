# Reviews

## 2027-01-08, at d4ba223

Two small bugs. No lost plan, panic or wrong figure was found.

### Bugs

**1. Going back to the pinned plan can send a van to the middle of its new round.** It happens when the same change removes the dock that the van was heading for. At 09:00 on day 1, with the clock paused:

1. Try the first plan, and pin it.
2. Add a dock at Summit & 2nd.
3. Clear the Plum van's round, and give it Summit & 2nd, Summit & 5th. It's now heading for Summit & 2nd.
4. Press "Go back to the pinned plan", and then Play.

- **The right answer:** it heads for Quay & 7th, the first stop. Going back is one change, the van's dock isn't on the new round, and the round hasn't lost just that stop. README.md gave that rule, and called it proved. With Summit & 8th in place of Summit & 2nd in step 3, the van does go there, and takes 12 at 09:17.
- **What it did:** it drove empty to Summit & 5th, the fourth stop, and moved none at 09:15. It reached Quay & 7th at 09:46.

Through 3,600 random Undos and changes from one whole plan to another, made on the town without the page, a van went elsewhere in 1,752 of the 8,781 cases that called for the first stop. No bike is lost, and no report is affected.

**2. The wide report still has the stray grey patches.** In a window of 1,300 by 720, try a week and point at a dock's row. Nothing should be drawn outside the table, since the owner had the same patches removed from the narrow report. There's a grey one beyond each end of the row.

### For the owner to decide

- **Should a van that's handing in ignore the forecast?** This is README.md's open question. Clearing the loaded Plum van every ten minutes for two days, it left none at its first dock in 25 of 139 tries, all between 03:40 and 07:50. In two of those it took one. Cleared at 06:50 on day 2 with 8, it takes a ninth from Quay & 7th, while the panel says that it's handing in.
- **With nine docks, handing in can take 13 hours.** Open with docks at Orchard & 3rd, Rope Walk & 14th, Orchard & 15th, Belvedere & 2nd, 12th and 15th, Terrace & 13th, Skylark & 14th and Ladder & 12th. Have the first three be the vans' only stops, in that order, and clear all three rounds at 23:00 on day 1. That was the worst that a search found, and every van was empty in the end.
- **Should a van with one stop hand in too?** With just Quay & 9th, the Blue van fills up and stays there, and moves no bike at 7,195 of its 7,199 stops in the week. Then 3,998 people get a bike in place of 4,152, which is nearly the harm that the ticket was about. The advocate calls it idle, but the ticket says that vans with rounds work as before.

### What was tried

- **On the town:** handing in under 900 random and clustered plans, and a search for slower ones. The 216 bikes at every tick through those 3,600 changes, and that none of them moves a van. A way between every pair of corners. The longest ride under 30 plans, which was under six hours.
- **On the page:** trying and pinning twice, replacing the pin, and Start over with a report open. A full browser with a hidden tab and a second one. Keys behind the Start over dialog, Undo during a drag, a drag that ends off the map, and right and double clicks. Losing the GPU and getting it back, and a phone in dark mode.
- **Served, in Chromium:** coming back to the page after another tab had changed the plan, and trials of ten extreme plans, each of which took under a second.
- **Not tried:** a real GPU, or any other browser.

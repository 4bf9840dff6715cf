# Reviews

Nothing in the two reviews below is still open. The ticket "Five faults that lose our work or
mislead us" had five things fixed. The owner let the rest stand, and README.md gives them as limits.

## 2027-01-09, of 9f3f1b7

I drove the built page in Chromium. On 300 random boards full of ties, the number in the running,
the best next test and the shortlist's order and marks all matched a brute-force model. I also tried
double clicks, shortcuts inside the editor, dragging, taking back, two tabs, full storage, odd
amounts and names, damaged files and a phone's width. Saving took under a second with 200
overlapping concepts, and about 7 s with 500. I found no wrong verdict or rejection.

### Bugs, worst first

1. **A refused rate is thrown away, with no word, on going to another view.**
   - Input: on the example, open Shortlist, type 2 for the low noise rate (the high is 1.20), and
     click Board. Then go back to Shortlist.
   - Right: the 2 is still there, with the reason. README.md says that a refused rate "stays in its
     fields, with the reason, until it's corrected or Escape is pressed".
   - Seen: Board opens with no notice, and its marks go by the old rate. The fields are back at 0.80
     to 1.20, and a reload no longer asks. Pressing Enter before leaving shows the reason, but the
     typing is lost just the same.
2. **An unsaved stage is lost without asking.**
   - Input: on the example, revise Vapor chamber, choose Measured, and reload. Or drag Loop heat
     pipe to Simulated, and reload with the editor open.
   - Right: README.md says that "the browser asks before you leave with anything unsaved", and the
     editor itself says "you have unsaved changes" of the first.
   - Seen: the browser doesn't ask, though it does for a changed note. Escape doesn't ask either.
3. **A second unreadable board stops being offered, though it was never discarded.** This is rare.
   - Input: set `stet-account/:unsent/cooling-funnel` in localStorage to `first`, reload, and change
     a limit. Do the same with `second`. Press Download it, then Discard it and Discard, and reload.
   - Right: `second` is on offer. README.md says that an unreadable board is "offered as a download
     until you discard it".
   - Seen: the download is `first`, and after the discard nothing is offered. `second` is still in
     localStorage, but the page has no way to it.

### For the owner to decide

1. **"Tests can't settle the shortlist" can be false.** The page follows the shortlist's ticket,
   which overlooks that a result can put a concept out of the running by having it beaten. Take two
   places, the example's rates, no requirements, and these concepts:

   | Concept | °C | dBA | g | $ |
   |-|-|-|-|-|
   | Chamber | 76–82 | 36 | 90 | 9 |
   | Pipes | 80 | 40 | 100 | 12 |
   | Graphite | 86 | 37 | 85 | 13.50 |

   Shortlist says that tests can't settle it, while Best next test gives Chamber's temperature a 67%
   chance of beating Pipes. Enter 78, and "The shortlist is settled". It happens with one place too,
   if a rate starts at 0. Should such a test be recommended, or the sentence say less?
2. **A settled shortlist can change.** Make Graphite's cost 20 above. Pipes is Shortlisted, Graphite
   is In reserve, and "there's nothing to test for it". The same result, 78, takes Pipes off the
   list and shortlists Graphite, which is $14.40 or more above Chamber, where Pipes was at most
   $11.40. Is it meant that, with several places, a beaten concept gives way to a worse one?
3. **An open editor doesn't say that another tab has removed its concept,** unless it has a revision
   to take back. Revise Louvered fins, and start an empty board in a second tab. Save then adds it
   to that board. Should it ask?
4. **Delete doesn't warn of another tab's results, as Save does.** Revise Louvered fins, and save
   80–81 °C for it in a second tab. The first still shows 79–90 °C, and Delete removes the card at
   one click. Should it ask?
5. **A revision that's taken back is gone for good after any change in another tab,** even while the
   notice still says that Undo brings it back. README.md gives this as a limit. Is that enough for
   a measured result?

The other limits in README.md, which the owner has already accepted, behaved as it says.

## 2027-01-09, of 2005173

I drove the built page in Chromium, looking where the review above didn't. The program hasn't
changed since, so its bugs and questions stand. On 120 random boards full of ties, the listed
contests, the slider's "That leaves N in the running" and the shortlist's "$X to $Y more" all
matched a brute-force model. I found no wrong verdict or rejection.

Nothing was lost when I killed the browser just after a save, came back by the Back button, or woke
a frozen tab, and with storage blocked the page warned me. I also tried Map, scrolling through 231
pairs in Contests, a double click on Revise over the editor's Delete, files in other encodings or
with repeated or huge ids, and touch screens. With 200 concepts and a trail of 300 estimates, each
view opened in under half a second. I didn't try another browser or a real phone.

### Bugs, worst first

1. **After a failed save, Undo erases another tab's saved result, for good.** It takes full storage,
   so it's rare.
   - Input: set the example's cost limit to 25 in tab A, and open tab B. Fill localStorage with
     other keys. In A, save 75–76 °C for Vapor chamber, which "couldn't be saved on this device".
     Remove the other keys. In B, save 80–81 °C for Louvered fins, which works. In A, press Undo.
   - Right: Louvered fins keeps 80–81 °C. README.md says that "Undo and Redo spare another tab's
     work", and that another tab's change clears Undo.
   - Seen: Louvered fins is back at 79–90 °C in both tabs, with no notice. B's Undo is disabled, and
     neither Redo in A nor a reload brings the result back. It also happens while storage stays
     full, if B's change fits, such as a cost limit of 26.
   - Also seen, before the Undo: A never shows B's result, and its next change still "couldn't be
     saved", though there's room again. With one tab, saving resumes.
2. **On a narrow phone, the editor's buttons and fields are off the screen.** This is minor.
   - Input: on a touch screen of 320 by 568 (emulated), choose Map, scroll to the top, and tap B in
     the funnel.
   - Right: README.md says that "the editor's buttons stay in view", and the ticket adds "on a phone
     too".
   - Seen: Save and Cancel are wholly below the screen, and the Worst fields are mostly off its
     right edge. From Board, the buttons are only clipped. At 360 by 640 they're in view, though Map
     is 9 px wider than the screen.

### For the owner to decide

1. **A simulated range can be saved as Measured, with no warning.** Revise Vapor chamber in two
   tabs. In the second, save it as Measured with 37 dBA. In the first, whose Stage still says
   Simulated, save 75–76 °C. The card is Measured at 75–76 °C and "Ready to prototype", and beats
   Dual blowers. README.md allows this, since the stage wasn't edited there. Should Save ask?
2. **"Enter the result" leaves the stage alone.** Follow "Measure the temperature of Vapor chamber",
   enter 75 and save. The card stays in Simulated, so the trail calls a measured figure Simulated.
   A stage covers all four figures, so that may be meant. Is it?
3. **The first click after typing a limit can be lost.** On the example, type 95 for the temperature
   limit and, without pressing Enter, click Drop on Pin fin array. The limit is saved and the page
   shifts, but nothing is dropped. Revise is missed in the same way. Is a second click acceptable?
4. **Dragging a beaten card to Dropped offers to change its stage.** Drag Pin fin array, which is
   Measured, to the left end of Dropped. It isn't dropped, and the editor opens with Sketched
   chosen. Should that drop it, or do nothing?

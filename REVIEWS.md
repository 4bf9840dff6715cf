# Reviews

## 2027-01-09, of 9f3f1b7

I drove the built page in Chromium. On 300 random boards full of ties, the number in the running,
the best next test and the shortlist's order and marks all matched a brute-force model. I also tried
double clicks, shortcuts inside the editor, dragging, taking back, two tabs, full storage, odd
amounts and names, damaged files and a phone's width. Saving took under a second with 200
overlapping concepts, and about 7 s with 500. I found no wrong verdict or rejection.

### Bugs, worst first

1. **A refused rate is thrown away, with no word, on going to another view.**
   - Input: on the example, open Shortlist, type 2 for the low noise rate (the high is 1.20), and
     click Board. Then go back to Shortlist.
   - Right: the 2 is still there, with the reason. README.md says that a refused rate "stays in its
     fields, with the reason, until it's corrected or Escape is pressed".
   - Seen: Board opens with no notice, and its marks go by the old rate. The fields are back at 0.80
     to 1.20, and a reload no longer asks. Pressing Enter before leaving shows the reason, but the
     typing is lost just the same.
2. **An unsaved stage is lost without asking.**
   - Input: on the example, revise Vapor chamber, choose Measured, and reload. Or drag Loop heat
     pipe to Simulated, and reload with the editor open.
   - Right: README.md says that "the browser asks before you leave with anything unsaved", and the
     editor itself says "you have unsaved changes" of the first.
   - Seen: the browser doesn't ask, though it does for a changed note. Escape doesn't ask either.
3. **A second unreadable board stops being offered, though it was never discarded.** This is rare.
   - Input: set `stet-account/:unsent/cooling-funnel` in localStorage to `first`, reload, and change
     a limit. Do the same with `second`. Press Download it, then Discard it and Discard, and reload.
   - Right: `second` is on offer. README.md says that an unreadable board is "offered as a download
     until you discard it".
   - Seen: the download is `first`, and after the discard nothing is offered. `second` is still in
     localStorage, but the page has no way to it.

### For the owner to decide

1. **"Tests can't settle the shortlist" can be false.** The page follows the shortlist's ticket,
   which overlooks that a result can put a concept out of the running by having it beaten. Take two
   places, the example's rates, no requirements, and these concepts:

   | Concept | °C | dBA | g | $ |
   |-|-|-|-|-|
   | Chamber | 76–82 | 36 | 90 | 9 |
   | Pipes | 80 | 40 | 100 | 12 |
   | Graphite | 86 | 37 | 85 | 13.50 |

   Shortlist says that tests can't settle it, while Best next test gives Chamber's temperature a 67%
   chance of beating Pipes. Enter 78, and "The shortlist is settled". It happens with one place too,
   if a rate starts at 0. Should such a test be recommended, or the sentence say less?
2. **A settled shortlist can change.** Make Graphite's cost 20 above. Pipes is Shortlisted, Graphite
   is In reserve, and "there's nothing to test for it". The same result, 78, takes Pipes off the
   list and shortlists Graphite, which is $14.40 or more above Chamber, where Pipes was at most
   $11.40. Is it meant that, with several places, a beaten concept gives way to a worse one?
3. **An open editor doesn't say that another tab has removed its concept,** unless it has a revision
   to take back. Revise Louvered fins, and start an empty board in a second tab. Save then adds it
   to that board. Should it ask?
4. **Delete doesn't warn of another tab's results, as Save does.** Revise Louvered fins, and save
   80–81 °C for it in a second tab. The first still shows 79–90 °C, and Delete removes the card at
   one click. Should it ask?
5. **A revision that's taken back is gone for good after any change in another tab,** even while the
   notice still says that Undo brings it back. README.md gives this as a limit. Is that enough for
   a measured result?

The other limits in README.md, which the owner has already accepted, behaved as it says.

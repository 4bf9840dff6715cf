# Cooling Design Funnel

This page helps laptop engineers choose among more heat sink concepts than they can build. Each
concept is a card, with a range from best case to worst for its temperature, noise, weight and cost.
Lower is better on all four. You narrow the ranges as a concept is sketched, simulated and measured,
and the page tells you which concepts you can safely drop, what to test next, and which to build.

It runs in the browser, with no server, and keeps your board there. To run it, install Stet, give
the first of these commands, and open the address that it prints.

    stet run --watch    # serves the page
    stet prove          # proves the claims
    stet test           # runs the tests, some of them in Chromium
    stet release        # writes the site to site/dist

## A walk through the example

The first visit opens an example with made-up figures. To get it back later, choose **Load the
example** from the **More** (…) menu. Its laptop allows at most 88 °C, 42 dBA, 120 g and $18.

1. **See what's out.** The page says that 6 of 9 concepts are still in the running. Graphite sheet,
   at 91–96 °C, misses a requirement, and Skived copper block has already been dropped. Pin fin
   array is *beaten*: even its best case (85 °C, 41 dBA, 99 g, $10.80) is behind the worst case of
   Twin heat pipes (82 °C, 39.5 dBA, 94 g, $9.80). Press **Drop** on its card.
2. **See what's still open.** Choose **Contests**. Vapor chamber could beat Dual blowers, but its
   temperature of 74–79 °C keeps that contest open. Go back to **Board**.
3. **Run the best next test,** which is to measure that temperature. There's a 60% chance of 77 °C
   or less, which would beat Dual blowers, and the slider shows what any result would mean. Say that
   you measure 75 °C. Press **Enter the result**, and type 75 for both the best and the worst
   temperature. The editor shows that Loop heat pipe and Dual blowers would be beaten. Press
   **Save**, and drop them both. That leaves 4 of 9.
4. **Go on testing.** The next test is the temperature of Louvered fins. Enter 85 to 85 in the same
   way, and Twin heat pipes beats it. Then comes that of Piezo jets. Enter 90 to 90, which is over
   the limit. That leaves 2 of 9.
5. **Choose what to build.** Vapor chamber is cooler and quieter, and Twin heat pipes is lighter and
   cheaper, so neither can beat the other. Choose **Shortlist**, which weighs them by what a degree,
   a decibel and a gram are worth to you. Vapor chamber comes to between $3.88 less and $5.98 more,
   so with one place both are Undecided. Type 2 under **Places on the shortlist**, and press Enter.
   Both are now Shortlisted, and the shortlist is settled.
6. **Correct a result.** Say that the chamber may really reach 78 °C. Go back to **Board**, press
   **Revise** on Vapor chamber, make its worst temperature 78, and save. Loop heat pipe and Dual
   blowers were dropped for it, so both come back.

For a board of your own, choose **Start an empty board** from the same menu, set the requirements,
and press **Add concept** for each idea. You can drag a card to its next stage, plot any two
measures in **Map**, and download a board or open one as a file. N adds a concept, Ctrl+Z undoes and
Ctrl+Shift+Z redoes.

## What's proved

These rules are proved for every input, in site/src/rules and in the editor's draft. A proof is
about calls that return, so none says that the page can't panic or run out of memory.

### Verdicts

- A concept is *beaten* exactly when a rival's worst case is at least as good as its best case on
  every measure, and better on one. No results within their ranges could overturn that, and concepts
  can't beat each other in a circle.
- A figure *misses* a requirement exactly when every value in its range is over the limit, and a
  value that's exactly at the limit meets it. If a concept could meet a requirement, whatever beats
  it surely does. A concept is *safe* if it surely meets them all.
- Each concept has one verdict. It's *in the running* unless it's beaten, dropped or misses a
  requirement. It's *ready to prototype* exactly when it's in the running, measured and safe.
- The rival that's named for a beaten concept is on the board, beats it, and is neither beaten nor
  dropped at that time. So while any concept could meet the requirements, one is in the running.

### Dropping and reopening

- A concept is only ever dropped while the rival it was dropped for is on the board and beats it.
  Missing a requirement is no ground, since that may change, and nor is a poor place in Shortlist.
- Saving any change to a concept's *estimate*, which is its stage and ranges, is a *revision*. A
  range may widen or move. The old estimate joins the concept's *trail*, and a dropped concept comes
  back.
- Revising or deleting a rival reopens every concept that was dropped for it, even one that it still
  beats, and changes none of the others.
- Adding, dropping, restoring, rearranging, setting a limit and changing a name or note leave every
  estimate, and every other rejection, as it was.

### Contests and the best next test

- Each pair in the running is listed exactly once. It's a *contest* if results within their ranges
  could have either beat the other, and otherwise a *trade-off*. If either side could win, the one
  that's nearer to winning leads.
- A contest's key figure is uncertain. It's the wider of the two ranges on the measure where the
  leader is furthest from being clear, as a share of those ranges' widths, to within a thousandth.
- A test is taken to find one figure exactly, with each value in its range as likely as any other.
  Each threshold that's listed for it is exact, and any result meets one threshold for each concept
  in the running that it would rule out.
- Tests are listed by how many of those they rule out on average, which is right to the nearest
  hundredth. No uncertain figure of a concept in the running has a higher number than the first.
  Ties go to the figure that's in more contests, and then to the earlier stage.

### The shortlist

A board has three *rates*, the dollars that one °C, one dBA and one gram are worth, each as a range,
and N *places*. A concept's *total* is its cost plus each other figure times its rate. True figures
and rates are taken to be in whole hundredths, as typed ones are.

- One concept *outranks* another exactly when its total is strictly lower for all figures and rates
  within their ranges, with the same rates for both.
- There's a list only once all three rates are set. It has just the concepts in the running, so a
  beaten one is never shortlisted, even if that gives its place to one with a higher total.
- The list runs from the lowest total at the middle of every range and rate, with ties to the
  concept that was added first. Each later row has the least and most by which its total could
  exceed the first's, which are exact until they're rounded outward to the cent.
- A concept is marked **Shortlisted** if it's safe and outranks all but at most N − 1 of the others,
  **In reserve** if at least N safe ones outrank it, and otherwise **Undecided**. No more than N are
  Shortlisted.
- Whatever the true figures and rates, a Shortlisted concept meets every requirement, and fewer than
  N others in the running have a total as low. One In reserve has a higher total than N others that
  meet every requirement.
- An Undecided concept's reasons are exactly the requirements that it may miss, the concepts that
  outrank it but aren't safe, and its *close rivals*: those not in reserve, where neither outranks
  the other. "Results could settle this" is said of such a pair exactly when some results would have
  one outrank the other.
- The figure to test is the widest of those that qualify, such as an Undecided concept's figures
  that straddle a limit. Ties go by the list's order, and then temperature, noise, weight and cost.
- If there's none, but results could have a Shortlisted or Undecided concept beaten by another in
  the running, a result may still change the shortlist. The first such concept in the list is named,
  with the first rival in the list that could beat it.
- Only otherwise is the shortlist called settled, if nothing is Undecided, or else beyond what tests
  can settle. Then no results within the ranges, on any number of concepts, change which are
  Shortlisted or which are Undecided, so long as the requirements, rates and places stay the same.
- Setting a rate or the places changes nothing else on the board, and no verdict, and so no contest.
  Save, Delete, dropping and restoring leave the rates and places as they were.

### The editor

- Save does nothing if a range is invalid. It stores the name, note and ranges that you edited, and
  keeps the latest values of the rest, which another tab may have changed. If you edited the stage
  or a range, it stores your editor's stage. If the concept has been removed meanwhile, Save adds it
  as a new one, with no trail.
- There's a *clash* if another tab has saved something else in a name, note or range that you've
  edited. There's also one if both tabs have changed the estimate, and your editor's stage isn't the
  one now saved. Unless you've agreed to it, for that version of the concept, Save never replaces a
  name, note, stage or range that another tab has saved.
- Unless you've agreed to it for that very stage, Save never puts a new range, yours or the other
  tab's, under a stage other than the one that it was entered with.
- The editor has *unsaved work* exactly when any field isn't as it's written for the concept that
  was opened, or for a blank one. That goes by the text, so 77.0 differs from 77, and it includes
  the stage.
- Delete removes just the concept that's being edited, even if another tab has revised it meanwhile.
- The preview lists exactly the verdicts and shortlist marks that differ between two boards.

### Taking back a revision

- The editor's **Take back last revision** gives a concept exactly the stage, ranges and trail that
  it had before, whatever else has changed since. It can be repeated down to the first estimate.
- It happens exactly when the concept has an earlier estimate, is still on the board with the
  estimate and trail that it had when the editor opened, and there's no unsaved work. So another
  tab's change doesn't count once it's been exactly undone. Otherwise the board stays as it was.
- If the estimate changes, concepts come back just as they do after a revision. No other rejection
  changes, so one that the mistaken revision reopened isn't dropped again.
- It never changes a name, a note, another concept's estimates, the requirements, the rates, the
  places or the cards' order.

### Names and files

- No name is blank, and no two are the same, on a board that's been read from a file or the browser,
  and every change keeps that so. Stet's `unicode.name_key` decides which names are the same.
- A file opens exactly when it reads as a board, keeps that rule and has ids left for new concepts.
- A board that's saved in the browser may be the only copy, so it's never refused for its names. Bad
  ones are mended, and only names change.

## What's checked as the page runs

A file or a saved board is refused as it's read if it has an unfair rejection, a range or a rate
that's out of order or bounds, a concept under the wrong id, or places that aren't from 1 to 99.

## What's only tested

The rules below aren't proved. Nor is anything that the page draws or says, the order of its cards,
or its forms, dragging and Undo.

### The gaps between the proofs

- The page hands each rule the right board and lists, and the preview those from before and after
  Save. Its verdicts and counts of contests are compared with a separate model, on generated boards.
  After each event in a page test, the board's names and the tab's state are checked.
- On small generated boards, entering a test's result has just the effect that was forecast.
- The other figures that qualify for the shortlist's test are those of close rivals that results
  could settle. Widths are in dollars, at the top of their rates, and an exact figure is never
  chosen. Each Undecided concept has a reason to give. A pair that results can't settle is a tie if
  its totals are always equal, and otherwise takes narrower rates, perhaps with results as well. The
  whole shortlist is compared with a model that tries every corner of the ranges.
- A board reads back as it was saved, in generated sessions with two editors open at once. One from
  before the shortlist opens with one place and no rates.

### Cards and fields

- Dropping is a person's decision. The page only marks a beaten concept, and offers to drop it for
  the rival that it names. Cards show the shortlist's marks too. Delete is for cards that were
  entered by mistake.
- Amounts run from 0 to 99999, with up to two decimals after a point, and the places from 1 to 99. A
  figure reads back as the editor showed it.
- A rate's two ends are saved together, at Enter or on leaving both, and emptying both clears it.
  One that's refused stays in its fields, with the reason, across views, until it's corrected,
  Escape is pressed, or the saved rate changes. Meanwhile the marks go by the saved rate.
- Names that differ only in case or in the space around them are the same. The editor refuses one
  that's blank or taken, and a file that's refused for one says what's wrong. Mending makes the
  later card "Foam 2" or "Unnamed", and leaves good names alone. The same happens if another tab
  takes a name just as it's saved.

### Using the editor

- The editor shows a concept's trail. Its buttons stay in view while the rest of it scrolls, and
  notices keep clear of them, at the three sizes of window that are tried.
- It shows what another tab saved in a clash, and Save waits for your agreement. Another tab holds
  up Save for no other reason. You're asked again if the other tab changes the concept again, or if
  the stages come to clash in a way that you haven't agreed to.
- Taking back is offered for any concept with an earlier estimate, and is disabled, with the reason,
  when it can't happen. It's one step for Undo, and closes the editor with a notice that counts the
  concepts that it reopened.

### Keeping your work

- The page asks before it replaces a board that has your concepts, requirements, rates or places.
- The browser asks before you leave with anything unsaved, such as a refused rate, or a stage that's
  been chosen or dragged to. In the editor, Escape asks too, and Cancel closes at once.
- Undo, Redo and opening a file put a whole board in place, with its own rejections. Undo and Redo
  spare another tab's work.
- If a save fails, as when storage is full, the tab keeps its changes, and saves them with the next
  one that there's room for. But if another tab has saved since, it never writes over that. It
  clears its Undo, stops saving, and tells you to download its board and reload.
- If the saved board can't be read, it's offered as a download until you discard it.

## Limits

- Stet's pages are experimental, and this one has only been tried in Chromium, and never with a
  phone's on-screen keyboard.
- Only Undo brings back a replaced board, a deleted card or a revision that was taken back, and a
  reload or another tab's change clears it, even while a notice still offers it.
- A browser has no lock on its storage, so of two saves within a few milliseconds, one may be lost.
- Delete doesn't warn that another tab has revised the concept, nor Save that it has removed it.
- An open editor takes another board's concept for its own if the two have the same letter and
  exactly the same first estimate.
- The best next test doesn't know what tests cost. It looks one test ahead, so a 1% chance of ruling
  something out comes before a pair of tests that would almost surely do it. A chance under 0.5%
  counts as none.
- There's no notice when a saved board's names are mended.
- Only one unreadable board is offered at a time. If there's a second before the first has been
  discarded, the page no longer offers that once you've made a change.
- "Enter the result" leaves the stage as it is, since a stage covers all four figures.
- Dragging a card to Dropped doesn't drop it, and may open the editor with another stage chosen.
- A click straight after typing a limit can miss, as saving the limit shifts the page.
- On a phone narrower than 360 px, the editor's buttons and fields can be off the screen, above all
  from Map, which is a little too wide even at 360 px.

## The code

The program is in site/src, and starts at app.stet.

| Where | What |
|-|-|
| rules/ | The board, verdicts, contests and the best next test, with no state or views. |
| rules/shortlist/ | Rates, totals, marks, doubts and the shortlist's advice. marks_are_sound and marks_are_final hold only proofs. |
| draft.stet, draft/ | What's typed in the editor, with a part for each job: comparing versions, clashes, agreeing, saving, taking back and the preview. |
| typed_range.stet, typed_rate.stet | Reading and checking the two ends of a figure or a rate. |
| state.stet, state/ | What's derived from the board, with parts for saving it, Undo and unreadable boards. state/saving.stet lists the states that a tab can be in. |
| words.stet, scale.stet, views/ | Findings as sentences, amounts as positions, and all that's drawn. |

A claim in app.stet has the compiler check that only `save` and `discard_unreadable` write to
storage. Tests sit beside what they test. They share the helpers in visiting.tests and
rules/samples.tests, and walk_through.tests follows the steps above. At the project's top, proofs/
has what `stet prove` saved from its longer searches, and saved/ records the board's stored form.

The page uses Stet's look, sortable, undo, dialog, tabs, menus, toasts, tooltips, shortcuts, uploads
and icons. It leaves out these parts:

- data_table, since contests, trade-offs and the shortlist are sentences and drawings, with no
  columns to sort. The shortlist has one order, and its rows are measured from the first.
- range_slider, since results and rates are typed exactly and have no natural end points.
- zoomable, since the map always scales itself to the board.
- combobox, since a plain select is enough for a board's few concepts.

# Cooling Design Funnel

A board that carries heat sink concepts from sketch to prototype, and drops one only when a rival
beats it despite the uncertainty in both. It runs in the browser, with no server. It's written in
Stet, whose pages are experimental, and it has only been tried in Chromium.

    stet run --watch    # serves the page
    stet prove          # proves the claims
    stet test           # runs the tests, some of them in Chromium
    stet release        # writes the site to site/dist

## Using it

The first visit opens an example with made-up figures.

1. Set the **requirements**, and **add concepts**. Each has a best and a worst case for temperature,
   noise, weight and cost.
2. Read the **best next test**, and move its slider to see what each result would mean.
3. **Revise** a card as results come in, or drag it to its next stage. The editor shows the earlier
   ranges, and which verdicts saving would change.
4. **Drop** the concepts that are marked as beaten.
5. Choose among the rest in **Shortlist**.

**Contests** names the figure that keeps each pair undecided, and lists the pairs that are real
trade-offs. **Map** plots any two measures. The board is saved in the browser, and can be downloaded
and opened as a file. N adds a concept, Ctrl+Z undoes and Ctrl+Shift+Z redoes.

The page asks before it replaces a board that has your concepts, requirements, rates or places, and
the browser asks before you leave with anything unsaved. That includes a stage that's been chosen or
dragged to. In the editor, Escape asks too, and Cancel closes at once. If the saved board can't be
read, it's offered as a download until you discard it. The editor's buttons stay in view while the
rest of it scrolls, and notices keep clear of them.

If a save fails, as when storage is full, the tab keeps its changes, and saves them with the next
one that there's room for. But if another tab has saved since, it never writes over that. It clears
its Undo, stops saving, and tells you to download its board and reload.

## Two tabs on one concept

Save writes only what you edited. If another tab has saved something else in the same name, note or
range, the editor shows it, and waits for your agreement. It also does when both tabs have changed
the estimate, and your editor's stage isn't the one now saved. It then saves your editor's stage,
and the ranges that you didn't edit keep their latest values. You're asked again if the other tab
changes the concept again, or if the stages come to clash in a way that you haven't agreed to.

## Taking back a revision

The editor has **Take back last revision** for any concept with an earlier estimate. It puts back
the previous stage and ranges, removes the mistaken estimate from the trail, and closes the editor
with a notice. It's one step for Undo, and can be repeated until only the first estimate is left.

- The name and note stay as they were last saved, even by another tab.
- Like any change to an estimate, it brings the concept back if it was dropped, and reopens those
  that were dropped for it, which the notice counts. No other card moves, and one that the mistaken
  revision reopened isn't dropped again.
- The button is disabled, with the reason, while any field has been changed and not saved. That goes
  by the text, so 77.0 differs from 77, and includes the stage that a card was dragged to.
- It's also disabled, with the reason, if another tab has removed the concept or changed its stage,
  ranges or trail since the editor opened. A change that has been exactly undone doesn't count.

## The shortlist

**Shortlist** helps to choose among the survivors. It takes three *rates*, the dollars that one °C,
one dBA and one gram are worth, each as a range, and a number of *places* from 1 to 99. They belong
to the board, as requirements do. Nothing is marked until all three rates are set. A rate's two ends
are saved together, at Enter or on leaving both, and emptying both clears it. One that's refused
stays in its fields, with the reason, across views, until it's corrected, Escape is pressed, or the
saved rate changes. Meanwhile the marks go by the saved rate, and the browser asks before you leave.

- A concept's *total* is its cost plus each other figure times its rate. One concept *outranks*
  another if its total is strictly lower for all figures and rates within their ranges, with the
  same rates for both. One is *safe* if it surely meets every requirement.
- Only concepts in the running count, so a beaten one is never shortlisted, even if that gives its
  place to one with a higher total. With N places, one is **Shortlisted** if it's safe and outranks
  all but at most N − 1 of the others, **In reserve** if at least N safe ones outrank it, and
  otherwise **Undecided**. Cards show the marks, and the editor lists those that Save would change.
- The list runs from the lowest total at the middle of every range and rate, with ties to the
  concept that was added first. Each later row shows the least and most by which its total could
  exceed the first's, rounded outward to the cent.
- An Undecided row names the requirements that it may miss, the concepts that outrank it but aren't
  safe, and its *close rivals*: those not in reserve, where neither outranks the other. It says
  which of those pairs results could settle. Of the rest, a pair is a tie if its totals are always
  equal, and otherwise takes narrower rates, perhaps with results as well.
- The figure to test is the widest in dollars, at the top of its rate, among an Undecided concept's
  figures that straddle a limit and the figures of close rivals that results could settle. Ties go
  by the list's order, and then temperature, noise, weight and cost.
- If there's no figure to test, but results could have a Shortlisted or Undecided concept beaten by
  another in the running, the view says that a result may still change the shortlist. It names the
  first such concept in the list, and the first rival in the list that could beat it. Only otherwise
  is the shortlist called settled, or beyond what tests can settle.
- Rates and places never change a verdict, a contest or a rejection. Being outranked is no ground
  for dropping a concept.

## The rules

These are proved, in site/src/rules and site/src/draft.stet.

**Beating and verdicts**

- A concept is beaten exactly when a rival's worst case is at least as good as its best case on
  every measure, and better on one. No results within their ranges could overturn that, and
  concepts can't beat each other in a circle.
- A figure misses a requirement exactly when every value in its range is over the limit. If a
  concept could meet a requirement, whatever beats it surely does.
- Each concept has one verdict. It's in the running unless it's beaten, dropped or misses a
  requirement. It's ready to prototype exactly when it's in the running, is measured and surely
  meets every requirement.
- The rival that's named for a beaten concept is on the board, beats it, and is neither beaten nor
  dropped at that time. So while any concept could meet the requirements, one is in the running.

**Dropping and reopening**

- A concept is only ever dropped while the rival it was dropped for is on the board and beats it.
  It never stays dropped through a change to its own *estimate* (its stage and ranges) or that
  rival's. Undo, Redo and opening a file put a whole board in place, with its own rejections.
- Revising or deleting a rival reopens every concept that was dropped for it, and changes none of
  the others. Adding, dropping, restoring, renaming, setting a limit and rearranging leave every
  estimate, and every other rejection, as it was.

**The editor**

- Save stores the name, note and ranges that were edited, and keeps the latest values of the rest.
  If the stage or a range was edited, it stores the editor's stage, and otherwise keeps the latest.
  It reopens what was dropped for the concept exactly when its estimate changes. If the concept has
  been removed meanwhile, Save adds it as a new one, with no trail.
- Unless you've agreed to it, for that very stage, Save never puts a range that you've entered under
  a stage other than your editor's, or one that another tab has saved under a stage other than the
  one that the concept has there.
- Save does nothing if a range is invalid. It never replaces a name, note, stage or range that
  another tab has saved meanwhile, unless you've agreed to that. Showing you what you'd replace is
  only tested, and so is that Save is held up for no other reason.
- The editor counts as having unsaved work exactly when any field, the stage included, isn't as it's
  written for the concept that was opened, or for a blank one. Asking about it is only tested.
- Delete removes just the concept that's being edited, even if another tab has revised it meanwhile.
- The preview lists exactly the verdicts and shortlist marks that differ between two boards. That
  those are the boards from before and after Save is only tested.

**Taking back**

- After Save has revised a concept, taking that back gives it exactly the stage, ranges and trail
  that it had before, whatever else has changed on the board since.
- Taking back never changes a name, a note, another concept's estimates, the requirements, the
  rates, the places or the cards' order. If the estimate changes, the concept is no longer dropped,
  and those that were dropped for it are reopened. No other rejection changes.
- It happens exactly when the concept has an earlier estimate, is still on the board with the
  estimates that it had when the editor opened, and no field has been changed. Otherwise the board
  stays as it was. The button, its reasons, the notice and Undo are only tested.

**Names**

- No name is blank, and no two are the same, on a board that's been read from a file or the browser,
  and every change keeps that so. Stet's `unicode.name_key` decides which names are the same.
- A file opens exactly when it reads as a board, keeps that rule and has ids left for new concepts.
- A board that's saved in the browser is never refused for its names. Bad ones are mended, and only
  names change. That the good ones among them are left alone is only tested.

**Contests and tests**

- Each pair in the running is listed exactly once. It's a contest if results within their ranges
  could have either beat the other, and otherwise a trade-off.
- A contest's key figure is uncertain, and is the wider range on the measure that's most in doubt,
  to within a thousandth. If either side could win, the one that's nearer to winning leads.
- Each threshold that's listed for a test, such as "at 77 °C or less, it beats Dual blowers", is
  exact. Any result meets one threshold for each concept that it would rule out.
- The number that a test rules out on average is right to the nearest hundredth. Tests are listed
  by it, and no uncertain figure of a concept in the running has a higher number than the first.
- Those two rules compare the tested concept with the others in the running. That entering the
  result has the same effect on the whole board is only tested, on small generated boards.

**The shortlist**

- A concept outranks another exactly when its total is lower for all figures and rates within their
  ranges. Here and below, true figures and rates are in whole hundredths, as typed ones are.
- Once all three rates are set, the list has just the concepts in the running, in the order and with
  the marks that are described above. The least and most by which a row's total could exceed the
  first's are exact, before they're rounded.
- Whatever the true figures and rates, a Shortlisted concept meets every requirement, and fewer than
  N others in the running have a total as low. No more than N are Shortlisted.
- Whatever they are, a concept In reserve has a higher total than N others that meet every
  requirement.
- Setting a rate or the places changes nothing else on the board, and no concept's verdict. Contests
  are worked out from the concepts in the running alone. Save, Delete, dropping and restoring leave
  the rates and places as they were.
- An Undecided concept's reasons are exactly those described above. "Results could settle this" is
  said of two close rivals exactly when some results would have one outrank the other. Telling a tie
  from a pair that takes narrower rates is only tested.
- The figure to test is the widest of those that qualify, with ties as above. Finding the close
  rivals whose figures qualify, and turning a range's width into dollars at its rate, are only
  tested.
- If none qualifies, the concept and rival that are named are the first, as described above. The
  shortlist is called settled exactly when there's no such pair and nothing is Undecided.
- When it's called settled, or beyond what tests can settle, no results within the ranges change
  which concepts are Shortlisted or which are Undecided. That's for any number of results, on any
  concepts, with the same requirements, rates and places.

A proof is about calls that return, so none says that the page can't panic or run out of memory.

These are checked as the page runs:

- A file or a saved board is refused as it's read if it has an unfair rejection, a range or a rate
  that's out of order or bounds, a concept under the wrong id, or places that aren't from 1 to 99.

These are only tested:

- That the page hands each rule the right board and lists, in state.stet and the views. Its verdicts
  and counts of contests are compared with a separate model, on generated boards. After each event
  in a page test, the board's names are checked too.
- That each Undecided concept has a reason to give, and that the figure to test is never an exact
  one. The list, marks, reasons and test are also compared with a model that tries every corner of
  the ranges, on generated boards.
- That a refused rate stays in its fields across views.
- That a board from before the shortlist opens, with one place and no rates.
- That the page asks before work is lost, and that Undo, Redo and a tab whose save has failed spare
  another tab's work. The compiler does check that one function makes every save. A browser has no
  lock on its storage, so of two saves within a few milliseconds, one may still be lost.
- Reading a typed amount or number of places, and that a figure reads back as the editor showed it.
- That a board reads back as it was saved, in generated sessions with two editors open at once.
- All that the page draws and says, the order of its cards, and its forms, dragging and Undo.
- That the editor's buttons stay in view, at three window sizes. A phone's on-screen keyboard hasn't
  been tried.

## Where the brief was silent

- **Dropping is a person's decision.** The page marks a beaten concept, and offers to drop it for a
  rival that's unbeaten itself. One that only misses a requirement is out of the running but can't
  be dropped, since the requirement may change. Delete is for cards that were entered by mistake.
- **Any change to a rival's ranges or stage is a revision,** and reopens its rejections even if it
  still wins. Those cards come back marked as beaten, to be dropped again. A new name or note isn't
  a revision. Revising a dropped concept brings that back too, and a range may widen or move.
- **Each concept has a name of its own,** ignoring case and the space around it. The editor refuses
  one that's blank or taken, and so does opening a file, which says what's wrong. A board that's
  already saved in the browser may be the only copy, so there the later card becomes "Foam 2", or
  "Unnamed". The same happens if another tab takes a name just as it's saved.
- **Lower is better** on every measure, and a figure that's exactly at a limit meets it. Amounts
  run from 0 to 99999, with up to two decimals after a point.
- **A contest's key figure** is the wider of the two ranges, on the measure where the leader is
  furthest from being clear, as a share of those ranges' widths.
- **The best test** rules out the most concepts on average, if it finds one figure exactly and each
  value in the range is as likely as any other. Averages that round to the same hundredth tie. Ties
  go to the figure that's in more contests, and then to the earlier stage. This looks one test
  ahead, and doesn't know what tests cost.

## Limits

- Only Undo brings back a replaced board, a deleted card or a revision that was taken back, and a
  reload or another tab's change clears it, even while a notice still offers it.
- Delete doesn't warn that another tab has revised the concept. Nor does Save warn that another tab
  has removed it, and it adds the concept again.
- An open editor takes another board's concept for its own if the two have the same letter and
  exactly the same first estimate.
- The best next test looks one test ahead, so a 1% chance of ruling something out comes before a
  pair of tests that would almost surely do it. A chance under 0.5% counts as none.
- A repeated name gets a file refused, but is mended with no notice in a saved board.
- Only one unreadable board is offered at a time. If there's a second before the first has been
  discarded, the page no longer offers that once you've made a change.
- "Enter the result" leaves the stage as it is, since a stage covers all four figures.
- Dragging a card to Dropped doesn't drop it, and may open the editor with another stage chosen.
- A click straight after typing a limit can miss, as saving the limit shifts the page.
- On a phone narrower than 360 px, the editor's buttons and fields can be off the screen, above all
  from Map, which is a little too wide even at 360 px.

## The code

site/src/rules has the rules, with no state or views, and draft.stet has the editor's. The
shortlist's are in totals, shortlist, doubts and deciding, and what it must never do in promises and
finality. state.stet holds the saved board and what's derived from it, words.stet turns findings
into sentences, and views/ draws them. proofs/ has what `stet prove` saved from its longer searches.

The page uses Stet's look, sortable, undo, dialog, tabs, menus, toasts, tooltips, shortcuts, uploads
and icons. It leaves out these parts:

- data_table, since contests, trade-offs and the shortlist are sentences and drawings, with no
  columns to sort. The shortlist has one order, and its rows are measured from the first.
- range_slider, since results and rates are typed exactly and have no natural end points.
- zoomable, since the map always scales itself to the board.
- combobox, since a plain select is enough for a board's few concepts.

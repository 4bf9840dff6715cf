# Cooling Design Funnel

A board that carries heat sink concepts from sketch to prototype, and drops one only when a rival
beats it despite the uncertainty in both. It runs in the browser, with no server. It's written in
Stet, whose pages are experimental, and it has only been tried in Chromium.

    stet run --watch    # serves the page
    stet prove          # proves the claims
    stet test           # runs the tests, some of them in Chromium
    stet release        # writes the site to site/dist

## Using it

The first visit opens an example with made-up figures.

1. Set the **requirements**, and **add concepts**. Each has a best and a worst case for temperature,
   noise, weight and cost.
2. Read the **best next test**, and move its slider to see what each result would mean.
3. **Revise** a card as results come in, or drag it to its next stage. The editor shows the earlier
   ranges, and which verdicts saving would change.
4. **Drop** the concepts that are marked as beaten.

**Contests** names the figure that keeps each pair undecided, and lists the pairs that are real
trade-offs. **Map** plots any two measures. The board is saved in the browser, and can be downloaded
and opened as a file. N adds a concept, Ctrl+Z undoes and Ctrl+Shift+Z redoes.

## The rules

These are proved, in site/src/rules:

- A concept is beaten exactly when a rival's worst case is at least as good as its best case on
  every measure, and better on one. No results within their ranges could overturn that, and
  concepts can't beat each other in a circle.
- A concept is only ever dropped while the rival it was dropped for is on the board and beats it.
- Revising or deleting a rival reopens every concept that was dropped for it, and changes none of
  the others.
- A figure misses a requirement exactly when every value in its range is over the limit. If a
  concept could meet a requirement, whatever beats it surely does.
- A concept is in the running unless it's beaten, dropped or misses a requirement. It's ready to
  prototype exactly when it's also measured and surely meets every requirement.
- When one concept is judged unable to beat another, no results within their ranges would let it.
  The figure that's named as keeping a contest open is always an uncertain one.
- The thresholds for a test, such as "at 77 °C or less, it beats Dual blowers", are exact.

These are only tested:

- Pairing up the concepts, choosing which open figure to name, and ranking the tests. Each test's
  payoff is compared with entering every possible result on small generated boards.
- All that the page draws and says, and its forms, dragging, Undo, saving and files. A saved board
  that has an unfair rejection is refused as it's read.

## Where the brief was silent

- **Dropping is a person's decision.** The page marks a beaten concept, and offers to drop it for a
  rival that's unbeaten itself. One that only misses a requirement is out of the running but can't
  be dropped, since the requirement may change. Delete is for cards that were entered by mistake.
- **Any change to a rival's ranges or stage is a revision,** and reopens its rejections even if it
  still wins. Those cards come back marked as beaten, to be dropped again. A new name or note isn't
  a revision. Revising a dropped concept brings that back too, and a range may widen or move.
- **Lower is better** on every measure, and a figure that's exactly at a limit meets it. Amounts
  run from 0 to 99999, with up to two decimals after a point.
- **A contest's key figure** is the wider of the two ranges, on the measure where the leader is
  furthest from being clear, as a share of those ranges' widths.
- **The best test** rules out the most concepts on average, if it finds one figure exactly and each
  value in the range is as likely as any other. Ties go to the figure that's in more contests, and
  then to the earlier stage. This looks one test ahead, and doesn't know what tests cost.

## The code

site/src/rules has the rules, with no state or views. state.stet holds the saved board and what's
derived from it, words.stet turns findings into sentences, and views/ draws them.

The page uses Stet's look, sortable, undo, dialog, tabs, menus, toasts, tooltips, shortcuts, uploads
and icons. It leaves out these parts:

- data_table, since contests and trade-offs are sentences and drawings, with no columns to sort.
- range_slider, since results are typed exactly and have no natural end points.
- zoomable, since the map always scales itself to the board.
- combobox, since a plain select is enough for a board's few concepts.

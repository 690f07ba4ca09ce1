# Dilutions a Scale Can Weigh

A web page that plans a row of ever weaker samples, for a real balance and a little stock. It draws
a tree of what to weigh into what, adds intermediate mixtures where a direct dose would be too
light, and reworks the rest as you type what the balance really showed.

It's written in Stet, whose pages are experimental, and has been tried only in Chromium. There's no
server, and the plan is saved in your browser.

    stet run --watch    # serves the page
    stet test           # runs the tests, of which those of the page need Chromium
    stet prove          # proves the claims
    stet release        # writes the site to site/dist

## Using it

1. Enter your stock, balance and vials, and then the samples, one by one or as a series. Strengths
   are by weight and need a unit: %, ppm, ppb or ppt. A decimal comma works as well as a point.
2. Follow **At the balance**. Each vial gets its dose and then its solvent, so that the solvent can
   make up for a slip. The *leeway* says how far you can miss and still keep the tree.
3. Type each actual weight. The page says what it will do before you record it. You can take a
   reading back, or correct an earlier one in the worksheet.
4. Print the plan, or download it as CSV.

Some things that you'll notice:

- Where there's room and stock, a sample is made about 5 % larger than it needs to be, so that a
  light dose still makes enough. It may be made larger still if that saves an intermediate.
- A vial that misses its strength or amount becomes a *spare*, which can still be drawn from, and
  its sample is planned again. If you accept it as it is, the target is changed to fit it.
- A sample that can't be planned is left out, with the reason. If the stock is short, the strongest
  samples get first call on it, and you're told how much would do.
- A reading is refused if it's under the minimum, between two steps, or more than the source or the
  vial could hold. So is a setting that your readings contradict.
- A vial holds its volume times the density that you give. Evaporation, what clings to a pipette
  and the balance's own error aren't counted, so a strength is only as good as the readings.

## The rules, and how they're kept

The page shows only a `Plan` ([plan.stet](site/src/rules/plan.stet)). A search proposes each one,
and **the rules are checked on every proposal**, and on a saved plan as it's read. It's proved, in
[promises.stet](site/src/rules/promises.stet), that in any plan that passes:

- Every planned weighing is a whole number of balance steps, and at least the reliable minimum.
- No vial overflows.
- Whenever a dose is drawn, its source has already been made, and still has that much in it. That
  goes for the stock too.
- Each sample in the plan keeps at least its requested amount after supplying weaker ones.

It's also proved that a reading that's accepted is recorded as it was given, and that neither it nor
a change of settings alters any other reading.

Two more rules are checked on every plan: a target has at most one sample, and that's within the
tolerance of its strength. The arithmetic of strengths is in floating point, and is only tested,
against a separate model that pours each plan one weighing at a time.

These are only tested:

- That the search finds a plan. One that left out every sample would pass the proofs. It's greedy,
  so it may use more vials or stock than it has to, or miss a plan that only just fits.
- Which readings are refused, taking one back, the leeway, and the reasons for leaving a sample out.
  On a coarse balance, a weight inside the leeway can still round badly, which the page says before
  you record it.
- Reading and writing numbers, saving, undo, the CSV, and everything that's drawn.

## The code

| In site/src | |
|-|-|
| rules/ | Everything with no vars or views. `routing` and `ladders` choose the tree, `sizing` and `dosing` fill in its weights, and `readings` and `reworking` plan again from what was weighed |
| session.stet | The state: one saved plan, and its history |
| wording.stet | The sentences that explain the rules' answers |
| views/ | The parts of the page, with their styles and page tests |

The page uses Stet's look, icons, data table, dialogs, menus and undo. It leaves these parts:

- extra/tree_view draws a folding outline, and this tree places each vial at its strength.
- extra/zoomable isn't needed, since the tree fits any width and grows downward.
- The data table's grid has a cell cursor, which is more than the few readings need.
- Toasts go away, and a message here stays beside its field until it's dealt with.

# Dilutions a Scale Can Weigh

This web page plans a row of ever weaker samples, such as you'd need to find the faintest smell that
people can notice. You tell it about your stock, your balance and your vials. It draws a tree of
what to weigh into what, and adds an intermediate mixture wherever a direct dose would be too light
to weigh. As you type what the balance really showed, it reworks the steps that follow.

## Starting it

With Stet and Node installed, run this in the project's folder, and open the address that it prints.

    stet run --watch

There's no server behind the page, and your plan is saved in your browser. Stet's pages are
experimental, and this one has been tried only in Chromium.

## Making a row

1. Enter your stock, balance and vials, and then the samples, one by one or as a series. Strengths
   are by weight, and need a unit: %, ppm, ppb or ppt. You can use a decimal point or a comma.
2. Follow **At the balance**. Each vial gets its *dose* first and then its solvent, so that the
   solvent can make up for a slip. The *leeway* says how far you can miss.
3. Type each actual weight, which is called a *reading*. The page says what it will do before you
   record it. You can take a reading back, or correct an earlier one in the worksheet.
4. If you spill some of a vial that's *finished*, which means that all of its weighings are
   recorded, note that in the worksheet under **Lost**.
5. Print the plan, or download it as CSV.

### An example

The first screen plans six samples, from 10 ppm down to 100 ppt, out of a 10 % stock.

1. The page asks for 0.020 g of stock into vial A. Say that you pour a little too much. Type `0.025`
   and press **Record**.
2. To make up for that, it asks for 2.475 g of solvent. Record `2.490`.
3. The worksheet shows that vial A is 994 ppm ±2.00 %. Vial B is now planned as 0.059 g of vial A
   and 5.806 g of solvent, so it's still at 10 ppm and on target.

### Before you mend a mistake at the balance

**Record what you've poured before you take anything back. Mend a typo in the worksheet or with
"Take back a reading", and not with Undo.**

The page can't know what you've poured. In these three cases it may ask for a weighing that you've
already poured from another source, with no question, and **a sample that's shown as on target may
then be far from it.**

- You undo readings, in place of taking them back, and retype the first differently.
- You pour a weighing without recording it, take back the reading before it, and retype that
  differently.
- You take back a reading while the page is asking whether you had poured the next weighing, which
  ends that question.

## Limits

- A strength such as `1,250 ppm` is refused, since its comma could mark thousands.
- The search for a plan is greedy, so it may use more vials or stock than it has to. It puts at most
  twelve intermediates between a sample and its source.
- A short stock may leave out many samples that would fit, and the stock that "would do" may be much
  more than is needed.
- A finer balance step makes finished vials look surer, unless you've given the balance error.
- Accepting a vial can push other samples out, and its changed target carries over to **Start
  again**.
- Removing a sample whose dose is recorded can cost you the others.
- The downloads don't name the samples that are left out.
- On paper, a branch that crosses to another sheet can stop short of its source, which the vial's
  caption still names.

## The rules

**A rule that's marked *Proved* holds for every input. Every other rule is only tested.** Bear these
things in mind about the proofs.

- They go by the figures that you enter. Only the uncertainty allows for the balance's error.
- They don't say that a good plan is found. One that left out every sample would pass them.
- They don't cover how numbers are read and written, saving, Undo, the downloads or what's drawn,
  which are only tested. They don't rule out a panic either.

A sample *drops out* if the plan had it just before a change, and doesn't afterward. One that has to
be made again in a new vial hasn't dropped out.

### Every plan

The page shows only plans that pass a check, which is run on every plan that the search proposes,
and on a saved one as it's read. The proofs here say that a plan which passes keeps these rules.

- *Proved.* Every planned weighing is a whole number of balance steps, and at least the reliable
  minimum.
- *Proved.* No vial overflows. It holds its volume times the density that you give.
- *Proved.* Whenever a dose is drawn, its source has been made, and still has that much in it after
  any loss. That goes for the stock too.
- *Proved.* Only a finished vial has a loss, and none gives and loses more than it held.
- *Proved.* Each sample is for just one target, and no target has two samples.
- *Proved.* Each sample keeps its target's amount after its loss, and after supplying weaker ones.
- *Proved.* Each sample is within the tolerance of its target's strength, as that's worked out in
  floating point.
- *Proved.* No sample is over the uncertainty limit, by its exact figure and not the rounded one.

That the floating point is close to the truth is only tested, against a separate model that pours
each plan one weighing at a time.

### Readings and settings

- *Proved.* A reading that's accepted is recorded as you gave it. Recording, correcting or taking
  back a reading, or changing a setting, leaves every other reading with its weight and its source.
- *Proved.* A reading is refused if it's under the minimum or between two steps. Otherwise a
  reading, or a setting that's in range, is refused just when by your figures a vial would overflow,
  or a source would give and lose more than it held. So the limit and the error are never refused
  because of a reading.
- The page gives the reason for a refusal. A refused setting, correction or loss stays in its field,
  and once it would be accepted, its message reads "Press Enter to use this." It's never applied by
  itself, or by leaving the field.
- *Proved.* No sample drops out if your plan already suits a new setting, as it does with more
  stock. Nor does one if you raise or clear the limit, or lower the error.
- *Proved.* The warning that's worked out for the next reading says that a sample drops out exactly
  when one would. Otherwise it names a vial exactly when one that you've begun would stop being its
  sample.
- The page shows that warning before the reading can be recorded, and says if the reading would
  change the tree or take a sample over the limit. A correction in the worksheet is made at once.
- *Proved.* No slip inside the leeway makes a sample drop out.
- The planned weight does no harm either, and nothing in the leeway spoils a vial or takes a sample
  over the limit, though it may change the tree. The leeway stops short of the first weight that
  would round badly, so a coarse balance may have none. It also stops after about 30,000 steps
  divided by the number of vials, and then says "maybe wider".

### Samples, spares and a short stock

- Where there's room and stock, a sample is made about 5 % larger than it needs to be, so that a
  light dose still makes enough. It may be made larger still if that saves an intermediate.
- A vial that misses its strength, is left with less than its amount or goes over the limit becomes
  a *spare*, which can still be drawn from, and its sample is planned again.
- You can accept a spare as it is, unless it's empty, is over the limit or never got the solvent
  that it needed. Its target is then changed to fit it, and it becomes the sample.
- A spare is the sample again once it fits. After a correction, that's so even if samples that you
  haven't begun are then left out, but a replacement that you've begun stays the sample if it can
  still be made.
- *Proved.* Every target either has a sample or is listed as left out, and never both.
- *Proved.* If the search would find a sample with 100 kg of stock, the stock is given as the
  reason. The weight that "would do" is more than you have, and entering it brings those samples in.
  For any other sample, the limit is named exactly when clearing it would bring the sample in, with
  your stock or with 100 kg.
- The page names each sample that's left out, with one of those reasons or another. Like the stock
  on hand, the weight that "would do" includes what you've already drawn.
- A short stock doesn't always go to the strongest samples. They're tried from the strongest down,
  each with its 5 % extra, and one that doesn't fit is passed over. A second try, which saves stock
  and has no extra, is used only if it makes more samples. So with 0.52 g of 10 % stock, and 5 g
  each of 1 % and 0.5 %, the 1 % is left out, though alone it's planned.
- Removing a sample frees its stock for the others, apart from what you've already weighed. A change
  to the samples, or **Start again**, may trade a planned sample for a stronger one.

### "Had you already poured it?"

- *Proved.* The question is raised if a change gives the next weighing another source or vial,
  without adding or removing a reading. Once you have a reading, it's also raised if the change
  leaves nothing to weigh. Neither applies to a weighing that you weren't shown, because a question
  about a reading stood in its place.
- *Proved.* While it stands, the very plan from before the first such change is kept. Going back to
  that plan neither adds nor removes a reading, nor changes where one was drawn from. The same
  question is worked out again from the plans that are saved.
- Every change is watched in this way: a setting, the samples, a correction, a loss, accepting a
  vial, Undo, Redo and a change in another tab. One that alters only the weight doesn't ask, and nor
  does one with nothing to weigh before it.
- The change is made, and nothing can be recorded at the balance until you answer. "I hadn't poured
  it" keeps the change. "I had poured it" undoes it and any later ones, corrections and losses
  included.
- The question outlasts a reload. It goes if that weighing becomes the next again, if you take back,
  undo or redo a reading, or if you start again.

### Taking readings back

- *Proved.* Taking back forgets the latest reading and its vial's loss, and no other.
- *Proved.* However many you take back, and whatever you change, each is remembered until you've
  retyped it, along with the plan from before you took any back. If there's no question, what's left
  to weigh begins with just those readings, in their order, from their sources and into their vials.
- *Proved.* Asking for them again changes no reading or loss, and costs no sample that a change to a
  setting, the samples or a loss would have given you.
- A plan that asks for them is nearly always found, though its weights may differ. A vial that can't
  be its sample meanwhile is shown as an intermediate. The vials after them may be planned
  differently, and rarely with a sample fewer. Undo brings back the very same plan, loss and all.
- If a change or a retyped figure rules that out, you're asked whether you had poured the first
  reading that's affected. You're also asked if a change means that asking again would cost a
  sample, or that the last of those vials is of no use.
- Here "I had poured it" brings back the plan from before you took any back, and "I hadn't poured
  it" forgets that reading and those after it. All of this outlasts a reload, and **Start again**
  clears it.

### Losses

**Lost** holds all that a vial has lost so far, in grams with up to six decimals. Empty or 0 means
nothing. A loss isn't a weighing. "Left at the end" counts it, the printout and both downloads show
it, and **Start again** clears it.

- *Proved.* A loss is refused exactly when it's more than the vial held, less the doses that you've
  recorded from it. Otherwise it's recorded as you gave it, and changes no reading and no other
  loss. Nor does a reading, a correction or a setting change a loss.
- *Proved.* If the plan can spare a new or larger loss, nothing else changes. No loss changes a
  finished vial's weights, strength or uncertainty, and lowering or clearing one makes no sample
  drop out.
- *Proved.* The exception to that rule is a loss that's put straight back as it was. That gives the
  very plan from before, even if a sample that came in with the loss goes again, or that plan asks
  for solvent in a vial that had none.
- The page keeps that plan only until your next change or a reload. **A second figure for the same
  loss is such a change,** but answering "I hadn't poured it" isn't.
- If the plan can't spare a loss, the rest is reworked, as after a correction.
- Lowering or clearing a loss may not bring back a sample that it cost. If the old figure was in the
  plan's way, the rest is planned afresh, and a spare that now has enough is the sample again,
  unless either would cost a sample.
- A finished vial that got no solvent isn't given any while it has a loss, since its dose is no
  longer what you weighed.

### How sure a strength is

The **balance error** is how far any one weighing may be from its reading. Left empty, it's half the
balance step. It and the **uncertainty limit** take up to nine decimals.

- *Proved.* A vial's *uncertainty* is 1 + error ÷ dose, multiplied together for each dose from the
  stock down to that vial, less 1. A dose that gets no solvent is skipped. The percentage is rounded
  up to the next hundredth.
- *Proved.* If no weighing is off by more than the error, a vial's true strength is within that
  uncertainty, either way, of the strength that its weights give. The error that's set now is used
  for every weighing, even one made on another balance, and true weights are taken to be whole
  nanograms.
- With no limit, changing the error changes no weight. The page names the least certain sample.
- A plan meets a limit by heavier doses and more intermediates, so it takes more stock. A sample may
  be exactly at the limit. Where there's room and stock, every dose could be a step light, apart
  from one at the reliable minimum, where a lighter reading is refused.
- A dose that alone takes its sample over the limit is left without solvent, and the notice says
  what its uncertainty would have been. An intermediate that's over it stays an intermediate, and is
  drawn from only for samples that would be within the limit.

**The uncertainty is a worst case,** in which every dose is heavy and every solvent light by the
whole error. **It takes the stock's strength as exact,** and doesn't count evaporation, what clings
to a pipette or a vial, poor mixing, or an impure solvent. It's a share of the strength that the
weights give, so any miss of the target comes on top. The tolerance, the amounts and overflow go by
the readings alone.

### On the screen and on paper

- Every column of the worksheet is in sight, which is tested in windows from 320 px to 1480 px wide.
  Where there's no room for all seven, each vial is shown as a card.
- A press of **Print** asks for the browser's dialog once. The printout keeps the whole tree, the
  worksheet and the notices within the width of A4, and no vial's caption or row is torn between two
  sheets.
- *Proved.* Asking for that dialog calls the browser's print.
- Both downloads give the same numbers. **CSV (French)** differs only in having semicolons between
  its fields, and decimal commas.

## The code

    stet test           # runs the tests, of which those of the page need Chromium
    stet test --scripts # also checks the printout's page breaks
    stet prove          # proves the claims
    stet release        # writes the site to site/dist

Begin with [sheet.stet](site/src/rules/sheet.stet), which defines the words that the rest uses.
Everything with no vars or views is in site/src/rules, and each claim is beside the code that it's
about, unless the table says otherwise.

| In site/src/rules | What it does |
|-|-|
| `plan`, `promises` | `plan` has the check that every plan passes, and `promises` proves what follows from it. |
| `routing`, `ladders` | They choose the tree. |
| `sizing`, `dosing` | They fill in its weights. |
| `uncertainties`, `budget` | They work out an uncertainty, and share out the limit. The proofs are in `sureness` and `easing`. |
| `readings`, `losses` | They take in what was weighed or lost. |
| `conflicts`, `judging`, `reworking` | In turn, they refuse what can't be true, decide which vials are samples, and plan the rest. |
| `taken_back`, `retakes`, `reasking` | They describe what was taken back, keep it in mind, and find a plan that asks for it. |
| `swaps`, `saving` | They hold the questions, and say what's saved. |
| `leeway`, `misses`, `shortfalls` | They work out the leeway, why a vial missed, and why a sample is left out. |

In site/src, session.stet has the page's state, and wording.stet has the sentences that explain the
rules' answers. printer.stet puts the print dialog behind a port that a test can replace, and views/
has the parts of the page. The tests share their helpers through steps.tests and
rules/afternoons.tests.

The page uses Stet's look, icons, data table, dialogs, menus and undo. It leaves these parts:

- extra/tree_view draws a folding outline, and this tree places each vial at its strength.
- extra/zoomable isn't needed, since the tree fits any width and grows downward.
- The data table's grid has a cell cursor, which is more than the few readings need.
- Toasts go away, and a message here stays beside its field until it's dealt with.

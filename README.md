# Dilutions a Scale Can Weigh

A web page that plans a row of ever weaker samples, for a real balance and a little stock. It draws
a tree of what to weigh into what, adds intermediate mixtures where a direct dose would be too
light, and reworks the rest as you type what the balance really showed.

It's written in Stet, whose pages are experimental, and has been tried only in Chromium. There's no
server, and the plan is saved in your browser.

    stet run --watch    # serves the page
    stet test           # runs the tests, of which those of the page need Chromium
    stet test --scripts # also checks the printout's page breaks
    stet prove          # proves the claims
    stet release        # writes the site to site/dist

## Using it

1. Enter your stock, balance and vials, and then the samples, one by one or as a series. Strengths
   are by weight and need a unit: %, ppm, ppb or ppt. A decimal comma works as well as a point.
2. Follow **At the balance**. Each vial gets its dose and then its solvent, so that the solvent can
   make up for a slip. The *leeway* says how far you can miss and still keep every sample.
3. Type each actual weight. The page says what it will do before you record it. You can take a
   reading back, or correct an earlier one in the worksheet, where the change is made at once.
   If you spill some of a finished vial, note that there too, under **Lost**.
4. Print the plan, or download it as CSV. **CSV (French)** differs only in having semicolons
   between fields, and decimal commas.

**The page can't know what you've poured.** In these three cases it may ask for a weighing that
you've already poured from another source, with no question, and **a sample that's shown as on
target may then be far from it:**

- You undo readings, in place of taking them back, and retype the first differently.
- You pour a weighing without recording it, take back the reading before it, and retype that
  differently.
- You take back a reading while the page is asking about a weighing that a change has swapped, which
  ends that question.

So record what you've poured before you take anything back. Mend a typo in the worksheet or with
**Take back a reading**, and not with Undo.

Some things that you'll notice:

- Where there's room and stock, a sample is made about 5 % larger than it needs to be, so that a
  light dose still makes enough. It may be made larger still if that saves an intermediate.
- If a change to a setting or the samples, a correction, a loss or accepting a vial alters what goes
  into which vial next, the change is made, and **At the balance** asks whether you had poured the
  weighing that it was asking for. Nothing can be recorded there until you answer. "I hadn't poured
  it" keeps the change. "I had poured it" brings back the plan from before that change and any later
  ones, corrections and losses included. Undoing or redoing a change asks too, and so does one in
  another tab.
- Once you've recorded a reading, a change that leaves nothing to weigh asks too. A change in the
  weight alone doesn't, and nor does one with nothing to weigh before it. The question outlasts a
  reload. It goes if that weighing becomes the next again, if you take back, undo or redo a reading,
  or if you start again.
- However many readings you take back, each is asked for again, in the old order, from the same
  source into the same vial, though the weight may differ. A vial that can't be its sample meanwhile
  is shown as an intermediate. The vials after them may be planned differently, and rarely with a
  sample fewer. Undo brings back the very same plan.
- If a change or a retyped figure rules that out, you're asked whether you had poured the first
  reading that's affected. You're also asked if a change means that it would cost a sample, or that
  the last of those vials is of no use. "I had poured it" brings back the plan from before you took
  any back. "I hadn't poured it" forgets that reading and those after it. All of this outlasts a
  reload, and **Start again** clears it.
- A vial that misses its strength or amount becomes a *spare*, which can still be drawn from, and
  its sample is planned again. If you accept it as it is, the target is changed to fit it.
- A spare that a correction puts right is its sample again, even if samples that you haven't begun
  are then left out. But if another vial has been begun for it, and can still be made, that one stays
  the sample.
- A sample that can't be planned is left out, with the reason. If the stock is short, you're told
  how much would do. Like the stock on hand, that figure includes what you've already drawn.
- A short stock doesn't always go to the strongest samples. They're tried from the strongest down,
  each with its 5 % extra, and one that doesn't fit is passed over. A second try, which saves stock
  and has no extra, is used only if it makes more samples. So with 0.52 g of 10 % stock, and 5 g
  each of 1 % and 0.5 %, the 1 % is left out, though alone it's planned.
- Removing a sample frees its stock for the others, apart from what you've already weighed. More
  stock never trades a sample that's planned for a stronger one, though **Start again** or a change
  to the samples may.
- The leeway stops short of the first weight that would round badly, so a coarse balance may have
  none. It also stops after about 30,000 steps divided by the number of vials, and then says "maybe
  wider". A weight inside it may still change the tree, which you're told as you type it.
- A reading is refused if it's under the minimum, between two steps, or more than the source or the
  vial could hold. So is a setting that your readings contradict.
- A refused setting, correction or loss stays in its field. Once it would be accepted, its message
  reads "Press Enter to use this." It's never applied by itself, or by leaving the field.
- A vial holds its volume times the density that you give.
- Where there's no room for its seven columns, the worksheet shows each vial as a card.

## What a vial has lost

A vial is *finished* once all of its weighings are recorded, and then has a **Lost** field. That
holds all that it has lost so far, in grams with up to six decimals. Empty or 0 means nothing. A
loss isn't a weighing, and never changes a reading, or the strength or uncertainty of a finished
vial. "Left at the end" counts it, and the printout and both downloads show it.

- What's lost can't be drawn, and doesn't count toward a sample's amount. If the plan can spare it,
  nothing else changes. Otherwise the rest is reworked, as after a correction.
- A sample that's left with less than its amount becomes a spare, and is planned again. You can
  accept it as it is, if there's any left.
- A loss is refused if it's more than the vial held, less the doses that you've recorded from it. So
  is a reading or a correction that leaves too little for the loss.
- Putting a loss back as it was, with nothing done in between, brings back the very plan from
  before, even if a sample that came in with the loss goes again. Answering the question with "I
  hadn't poured it" doesn't count as doing something. **After any other change, or a reload, that no
  longer holds,** and a second figure for the same loss is such a change.
- Otherwise, lowering or clearing a loss never costs you a sample, but may not bring back one that
  the loss cost. If the old figure was in the plan's way, the rest is planned afresh, and a spare
  that now has enough is the sample again, unless either would cost a sample.
- A finished vial that got no solvent isn't given any while it has a loss, since its dose is no
  longer what you weighed. Nor does entering or clearing a loss give it some, unless you put a
  loss back and the plan from before was asking for it.
- Taking back one of a vial's readings takes its loss too, and Undo brings both back. **Start
  again** clears every loss.

## How sure a strength is

The **balance error** is how far any one weighing may be from its reading. Left empty, it's half the
balance step. A vial's *uncertainty* is 1 + error ÷ dose, multiplied together for each dose from the
stock down to that vial, less 1. A dose that gets no solvent is skipped. It's shown rounded up.

**That's a worst case,** in which every dose is heavy and every solvent light by the whole error.
**It takes the stock's strength as exact.** It still doesn't count evaporation, what clings to a
pipette or a vial, poor mixing, or an impure solvent. It's a share of the strength that the weights
give, so any miss of the target comes on top. The tolerance, the amounts and overflow go by the
readings alone. With no limit, changing the error changes no weight.

With an **uncertainty limit**:

- No sample is over it, and exactly at it will do. That goes by the exact figure, and not the
  rounded one. The plan gets there by heavier doses and more intermediates, so it takes more stock.
- Where there's room and stock, every dose could be a step light. A dose that's at the reliable
  minimum gets no such slack, since a lighter reading is refused.
- A weighed sample that goes over it becomes a spare, which can't be accepted as it is, and is the
  sample again if it later fits. If its dose alone is too light, it's left without solvent, and the
  notice says what its uncertainty would have been. An intermediate stays one, and is drawn from
  only for samples that would be within the limit.
- No weight in the leeway takes a sample over it, and you're warned of one that would. A correction
  in the worksheet is made at once, as ever.
- A sample that can't be planned within it is left out. You're told how much stock would do, if any
  would. Otherwise the limit is named, if clearing it would bring the sample in, with your stock or
  with more.
- Raising or clearing it, or lowering the error, never costs you a sample.

Both settings take up to nine decimals. Neither changes a reading, or is refused because of one.

## Limits

- A strength such as `1,250 ppm` is refused, since its comma could mark thousands.
- A short stock may leave out many samples that would fit, and the stock that "would do" may be much
  more than is needed.
- A finer balance step makes finished vials look surer, unless you've given the balance error.
- Accepting a vial can push other samples out, and its changed target carries over to **Start
  again**.
- Removing a sample whose dose is recorded can cost you the others.
- The downloads don't name the samples that are left out.

## The rules, and how they're kept

The page shows only a `Plan` ([plan.stet](site/src/rules/plan.stet)). A search proposes each one,
and **the rules are checked on every proposal**, and on a saved plan as it's read.

Three things go for all of the proofs:

- They go by the figures that you enter: your readings, your losses, the stock and the density. Only
  the uncertainty allows for the balance's error.
- They don't say that a good plan is found. One that left out every sample would pass them.
- They cover the files in rules/ and printer.stet, and not how typed text is read or what's drawn.
  They don't rule out a panic either.

It's proved, in [promises.stet](site/src/rules/promises.stet), that in any plan that passes:

- Every planned weighing is a whole number of balance steps, and at least the reliable minimum.
- No vial overflows.
- Whenever a dose is drawn, its source has already been made, and still has that much in it after
  its loss. That goes for the stock too.
- Only a finished vial has a loss, and none gives and loses more than it held.
- Each sample is for just one target, and no target has two samples.
- Each sample keeps at least its target's amount after its loss, and after supplying weaker ones.
- Each sample is within the tolerance of its target's strength, as that's worked out from the
  weights in floating point. That the floats are close to the truth is only tested, against a
  separate model that pours each plan one weighing at a time.

These are proved in [sureness.stet](site/src/rules/sureness.stet), in exact arithmetic:

- The uncertainty that's worked out for a vial is the product described above.
- If no weighing is off by more than the balance error, a vial's true strength is within that
  uncertainty, either way, of the strength that its weights give. The error that's set now is used
  for every weighing, even one made on another balance. True weights are taken to be whole
  nanograms.
- In any plan that passes, no sample is over the limit.

These are proved about changing and explaining a plan. A sample *drops out* if the plan had it just
before a change, and doesn't afterward. One that has to be made again in a new vial hasn't dropped
out.

- **Readings** ([readings.stet](site/src/rules/readings.stet)). One that's accepted is recorded as
  it was given. Recording or correcting one, taking one back and changing a setting all leave every
  other reading with its weight and its source. Taking back forgets the latest, and only that.
- **Refusals.** A reading that's under the minimum or between steps is refused. Any other weight,
  or a setting that's in range, is refused only if by the readings a vial would overflow or a source
  would give and lose more than it held.
- **Losses** ([losses.stet](site/src/rules/losses.stet)). One is refused exactly when it's more than
  your readings left in the vial. Otherwise it's recorded as given, and changes no reading, no other
  loss, and no finished vial's weights, strength or uncertainty. If the plan can spare a new or
  larger loss, working it in changes nothing else. Lowering or clearing one makes no sample drop
  out. A reading, a correction or a setting changes no loss, and taking back clears only that of the
  reading's vial.
- **Putting a loss straight back** is the exception to that. It gives the very plan from before,
  which has the same settings, readings and other losses. That the page keeps the right plan for
  this is only tested.
- **Readings that you take back** ([retakes.stet](site/src/rules/retakes.stet)). None is forgotten
  by taking back more, by a reading or by a change, until you've retyped it, and the plan that's
  kept is the one from before you took any back. If there's no question, what's left to weigh begins
  with just those readings, in their order, from their sources and into their vials. Asking for them
  again changes no reading or loss, and costs no sample that a change to a setting, the samples or a
  loss would have given you.
- **Settings** ([reworking.stet](site/src/rules/reworking.stet)). If your plan already suits a new
  stock, balance, vial or tolerance, as it does with more stock, no sample drops out. Nor does one
  if you raise or clear the limit, or lower the error. Your readings never cause the limit or the
  error to be refused.
- **"Had you already poured it?"** ([swaps.stet](site/src/rules/swaps.stet)). The question is raised
  if a change gives the next weighing another source or vial, without adding or removing a reading.
  Once you have a reading, it's also raised if the change leaves nothing to weigh. Neither applies
  to a weighing that you weren't shown, because a question about a reading stood in its place. While
  the question stands, the very plan from before is kept, and going back to it neither adds nor
  removes a reading, nor changes where one was drawn from. The same question is worked out again
  from the plans that are saved. Writing and reading them is only tested.
- **Samples left out** ([shortfalls.stet](site/src/rules/shortfalls.stet)). Every target either has
  a sample or is listed as left out, and never both. If the search would find a sample with more
  stock (it tries 100 kg), the stock is the reason given. The weight that "would do" is more than
  you have, and entering it brings those samples in, though much less may do too. For any other
  sample, the limit is named exactly when clearing it would bring the sample in, with your stock or
  with 100 kg.
- **Warnings.** The warning that's worked out for the next reading says that a sample drops out
  exactly when one would. Otherwise it names a vial exactly when one that you've begun would stop
  being its sample.
- **The leeway** ([leeway.stet](site/src/rules/leeway.stet)). No slip inside it makes a sample drop
  out.

These are only tested:

- That the search finds a plan. It's greedy, so it may use more vials or stock than it has to, and
  with a short stock it may leave out many samples that would fit. It puts at most twelve
  intermediates between a sample and its source.
- That a plan with a limit leaves slack for a light dose, that a spare is the sample again once it
  fits, and that one over the limit isn't offered for you to accept.
- Which reason is given for a refusal, or for a sample that neither more stock nor clearing the
  limit would bring in, and that a vial you accept becomes the sample.
- That a plan is found which asks for the readings that you took back, so that you seldom get the
  question in their place.
- That a spare which a correction puts right is its sample again, and that a replacement which
  you've begun stays the sample.
- That a sample which a loss leaves short is planned again, and that clearing the loss undoes that.
- That every plan is checked for a swap, that the page shows the question in place of the reading's
  field, after a reload too, and what each answer does.
- That every column of the worksheet is in sight, in windows from 320 px to 1480 px wide.
- That a refused field's message says what Enter would now do.
- How wide the leeway is, that nothing in it spoils a vial or takes it over the limit, and that the
  planned weight itself does no harm.
- That the page shows each warning before the reading can be recorded, and names what's left out.
- That a press of Print asks [the printer](site/src/printer.stet) for its dialog, once. That the real
  one then calls the browser's print is proved.
- That the print styles keep the whole tree, the worksheet and the notices, within the width of A4.
  [A script](test/page_breaks.mjs) checks that no vial's caption or row is torn between two sheets.
- Which sample is named as the least certain, and how an uncertainty is written. That it's rounded
  up to the next hundredth is proved.
- That both downloads give the same numbers.
- Reading and writing numbers, saving, undo, the CSV, and everything else that's drawn.

On paper, a branch that crosses to another sheet can stop short of its source, which the vial's
caption still names.

## The code

| In site/src | |
|-|-|
| rules/ | Everything with no vars or views. `routing` and `ladders` choose the tree, `sizing` and `dosing` fill in its weights, `budget` shares out the uncertainty limit for both, `readings`, `losses` and `reworking` plan again from what was weighed or lost, and `retakes` and `reopening` ask again for what was taken back. `swaps` has the questions, and `saving` what's saved |
| session.stet | The state: one saved plan, its history, the readings that were taken back, and any question |
| wording.stet | The sentences that explain the rules' answers |
| printer.stet | The browser's print dialog, behind a port that a test can replace |
| views/ | The parts of the page, with their styles and page tests |

The page uses Stet's look, icons, data table, dialogs, menus and undo. It leaves these parts:

- extra/tree_view draws a folding outline, and this tree places each vial at its strength.
- extra/zoomable isn't needed, since the tree fits any width and grows downward.
- The data table's grid has a cell cursor, which is more than the few readings need.
- Toasts go away, and a message here stays beside its field until it's dealt with.

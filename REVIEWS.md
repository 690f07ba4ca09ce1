# Reviews

## 2027-01-09, at 0e0725c

### What was tried

- The built page in Chromium: doing things twice, corrections, losses, Start again and Undo, two
  tabs, a save cut short, odd text, the print styles and a phone's width.
- 232 random sessions of 100 steps in Chromium, half of them with extreme settings. After each step,
  a separate model poured the worksheet. No rule of SPEC.md was broken, and nothing panicked.
- 50,000 random afternoons on the rules, looking at accepting a vial, taking back, the leeway and
  clearing a loss. Bugs 2 and 3 came from these.
- Rows of 30 samples with tight limits and little stock. The slowest change took 1.6 s.

### Bugs, worst first

Each begins on the first screen, and was seen in Chromium.

**1. A solvent reading that's taken back isn't asked for again, and the next sample comes out ten
times too weak.**

- Input: Fill in a series, with 1 %, divide by 10, 2 samples, and 4.5 g. Record 0.495 and 4.455.
  Remove sample 1. Vial A is now a spare of 1 %, and the page asks for 0.473 g of it into vial B.
  Press "Take back a reading", as she would to retype the 4.455.
- Right answer: it asks for solvent into vial A again. README.md says so "unless a later change has
  left no use or no room for its vial", and vial A is the source of the only sample.
- What it did: with no question or notice, vial A became a finished vial of 10 %, with "none" for
  its solvent and no field to enter any. The page asked for 0.048 g of vial A, and 4.752 g of
  solvent. It then said "Every sample is made", with vial B at "0.1 %, on target". Vial A has its
  solvent in it, so vial B is really 0.01 %. Replacing the samples by a new series does the same as
  removing one.

**2. A loss that's entered and then cleared leaves a sample out of the plan.**

- Input: Start again with "Sixteen twofold steps from 4 %". Set the stock on hand to 0.32, and then
  the uncertainty limit to 5. Record 0.160, 3.840, 0.080, 3.920, 0.045 and 4.455, all as planned.
  The plan has all 16 samples. Enter 0.05 as lost from vial C, and then empty that field.
- Right answer: 16 samples, as a moment before. The readings and settings are the same, and the
  ticket says "With nothing lost, every plan is as today."
- What it did: it kept 15, and said "Left out of the plan: sample 6 (0.125 %). There's too little
  stock. You have 0.320 g, and 0.324 g would do." Two presses of Undo bring the sample back, but a
  reload doesn't, and ends that chance. README.md allows a different plan after clearing, but says
  that clearing "never costs you a sample". It was seen only with short stock.

**3. A weight inside the leeway spoils its vial, with a false warning.**

- Input: Record all 14 weighings as planned. Enter 0.3 as lost from vial G, and record vial H's two
  weighings as planned. Empty vial G's field, and take back two readings. The page asks for 0.053 g
  of vial E into vial H, with "leeway 0.050 g to 0.079 g". Type 0.054, and record it.
- Right answer: no warning, and then solvent for vial H. README.md says that nothing in the leeway
  spoils a vial.
- What it did: it warned "With that, vial H misses its target, and the sample is made again."
  Nothing was made again. Vial H became a spare with no solvent, and vial G became sample 6, with no
  notice of either. The weights that it showed were right.

### For the owner to decide

README.md or the claims allow each of these, and each was seen.

- **A poured weighing can be forgotten without the question.** Fill in a series of one sample, 4 g
  of 1 %. Record 0.420, and pour the solvent without recording it. Remove the sample, add one, and
  make its amount 4. The page asks for 0.420 g of vial A as if that were still 10 %, so the sample
  would be ten times too weak. A reload also drops a question that she hasn't answered.
- **A short stock can leave out far more than it has to.** "Sixteen twofold steps" with 0.3 g of
  stock plans 7 samples, and blames the stock for even the faintest. Remove sample 4, and all of the
  other 15 are planned.
- **The stock that "would do" can be twice what's needed.** With 30 samples of 1 g from 1 ppm,
  divided by 1.1, 2 mL vials, a step of 0.01, a minimum of 0.2, a tolerance of 0.1 and a limit of
  20, it says 1.48 g. All 30 are planned with 0.7 g.
- **A finer balance makes vials that are already made look surer.** Set the step to 0.01, and record
  0.02 and 1.98. Vial A is ±25.00 %. Set the step to 0.001, and it's ±2.50 %. That suits a mistyped
  step, but not a change of balance partway through.
- **"Accept vial A as it is" can push other samples out, with no warning beforehand.** In "Sixteen
  twofold steps" with 0.3 g of stock, record 0.3 and 7.2. Fill in a series with 4 %, 2, 5 samples
  and 4 g, and enter 3.6 as lost from vial A. Accepting it leaves out all four of the others. The
  page then says so, and the change can be undone.

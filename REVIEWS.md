# Reviews

## 2027-01-09, at 0e0725c

### What was tried

- The built page in Chromium: doing things twice, corrections, losses, Start again and Undo, two
  tabs, a save cut short, odd text, the print styles and a phone's width.
- 232 random sessions of 100 steps in Chromium, half of them with extreme settings. After each step,
  a separate model poured the worksheet. No rule of SPEC.md was broken, and nothing panicked.
- 50,000 random afternoons on the rules, looking at accepting a vial, taking back, the leeway and
  clearing a loss. Bugs 2 and 3 came from these.
- Rows of 30 samples with tight limits and little stock. The slowest change took 1.6 s.

### Bugs, worst first

Each begins on the first screen, and was seen in Chromium.

**1. A solvent reading that's taken back isn't asked for again, and the next sample comes out ten
times too weak.**

- Input: Fill in a series, with 1 %, divide by 10, 2 samples, and 4.5 g. Record 0.495 and 4.455.
  Remove sample 1. Vial A is now a spare of 1 %, and the page asks for 0.473 g of it into vial B.
  Press "Take back a reading", as she would to retype the 4.455.
- Right answer: it asks for solvent into vial A again. README.md says so "unless a later change has
  left no use or no room for its vial", and vial A is the source of the only sample.
- What it did: with no question or notice, vial A became a finished vial of 10 %, with "none" for
  its solvent and no field to enter any. The page asked for 0.048 g of vial A, and 4.752 g of
  solvent. It then said "Every sample is made", with vial B at "0.1 %, on target". Vial A has its
  solvent in it, so vial B is really 0.01 %. Replacing the samples by a new series does the same as
  removing one.

**2. A loss that's entered and then cleared leaves a sample out of the plan.**

- Input: Start again with "Sixteen twofold steps from 4 %". Set the stock on hand to 0.32, and then
  the uncertainty limit to 5. Record 0.160, 3.840, 0.080, 3.920, 0.045 and 4.455, all as planned.
  The plan has all 16 samples. Enter 0.05 as lost from vial C, and then empty that field.
- Right answer: 16 samples, as a moment before. The readings and settings are the same, and the
  ticket says "With nothing lost, every plan is as today."
- What it did: it kept 15, and said "Left out of the plan: sample 6 (0.125 %). There's too little
  stock. You have 0.320 g, and 0.324 g would do." Two presses of Undo bring the sample back, but a
  reload doesn't, and ends that chance. README.md allows a different plan after clearing, but says
  that clearing "never costs you a sample". It was seen only with short stock.

**3. A weight inside the leeway spoils its vial, with a false warning.**

- Input: Record all 14 weighings as planned. Enter 0.3 as lost from vial G, and record vial H's two
  weighings as planned. Empty vial G's field, and take back two readings. The page asks for 0.053 g
  of vial E into vial H, with "leeway 0.050 g to 0.079 g". Type 0.054, and record it.
- Right answer: no warning, and then solvent for vial H. README.md says that nothing in the leeway
  spoils a vial.
- What it did: it warned "With that, vial H misses its target, and the sample is made again."
  Nothing was made again. Vial H became a spare with no solvent, and vial G became sample 6, with no
  notice of either. The weights that it showed were right.

### For the owner to decide

README.md or the claims allow each of these, and each was seen.

- **A poured weighing can be forgotten without the question.** Fill in a series of one sample, 4 g
  of 1 %. Record 0.420, and pour the solvent without recording it. Remove the sample, add one, and
  make its amount 4. The page asks for 0.420 g of vial A as if that were still 10 %, so the sample
  would be ten times too weak. A reload also drops a question that she hasn't answered.
- **A short stock can leave out far more than it has to.** "Sixteen twofold steps" with 0.3 g of
  stock plans 7 samples, and blames the stock for even the faintest. Remove sample 4, and all of the
  other 15 are planned.
- **The stock that "would do" can be twice what's needed.** With 30 samples of 1 g from 1 ppm,
  divided by 1.1, 2 mL vials, a step of 0.01, a minimum of 0.2, a tolerance of 0.1 and a limit of
  20, it says 1.48 g. All 30 are planned with 0.7 g.
- **A finer balance makes vials that are already made look surer.** Set the step to 0.01, and record
  0.02 and 1.98. Vial A is ±25.00 %. Set the step to 0.001, and it's ±2.50 %. That suits a mistyped
  step, but not a change of balance partway through.
- **"Accept vial A as it is" can push other samples out, with no warning beforehand.** In "Sixteen
  twofold steps" with 0.3 g of stock, record 0.3 and 7.2. Fill in a series with 4 %, 2, 5 samples
  and 4 g, and enter 3.6 as lost from vial A. Accepting it leaves out all four of the others. The
  page then says so, and the change can be undone.

## 2027-01-09, again, at 6b3a0b7

The code is the same as above, so that review's bugs and gaps stand, and aren't repeated.

### What was tried

- Pairs of changes on the rules: a typo and its correction, two readings taken back and retyped,
  and removing a sample. These began from 72,000 random plans, and from each step of the three
  examples and of over 1,000 ordinary series. Bugs 1 and 2 came from these.
- Doses a step light under a limit, and the examples over a range of limits and vial sizes. No
  light dose spoiled a vial that had room, and an easier setting never planned fewer samples.
- Real PDFs, of 59 vials, of six-decimal weights and from dark mode. None had a figure cut off.
- A slow load, the Back button, a frozen tab, a restart of the browser, full storage, and a save
  with no losses in it, as older ones have. Only full storage lost anything, and the page said so.
- Double taps on a touch screen, a held Enter key, a download while a field is being typed in, and
  30 samples on a microgram balance. Nothing was done twice, panicked or was slow.

### Bugs, worst first

Each begins on the first screen, and was seen in Chromium.

**1. After two readings are taken back, a dose that's in its vial is asked for from another source,
and two samples come out ten times too weak.**

- Input: Set the uncertainty limit to 3.5, and record 11 weighings as planned. Vial F gets its
  4.725 g of solvent, but mistype that as 3.725. Pour and record the next dose, 0.059 g of vial E
  into vial G. To mend the typo, take back two readings, and record 4.725 and 0.059. Record the
  other five as planned.
- Right answer: vial G's dose is asked for from vial E again, or she's asked whether it had been
  poured. README.md says "A weighing that you take back is asked for again, from the same source".
  It adds that later vials "may be planned differently", but this one's dose had been recorded.
- What it did: it asked for 0.077 g of vial **D** into vial G, with no question, and took the 0.059
  with no warning. It ended with "Every sample is made", and samples 5 and 6 "on target" at 1 ppb
  and 100 ppt. Vial E is a tenth as strong as vial D, so they're really 100 ppt and 10 ppt.
- The source can change with no limit too. In "Sixteen twofold steps from 4 %", record seven
  weighings as planned, and then 5.169 and 1.050. Take back both, and record 6.169. Vial E's dose
  came from vial C, and is now asked for from vial D.

**2. Once a typo is corrected, a sample that's exactly right stays a spare, and she's told to draw
it down.**

- Input: Fill in a series, with 1 %, divide by 2, 2 samples, and 4 g. Only sample 1 is planned,
  since the stock is short. Record 0.420, and then 3.880, a typo. In the worksheet, correct that to
  3.780, the planned weight.
- Right answer: vial A is sample 1, as it is if 3.780 is typed the first time. It's 4.200 g of
  exactly 1 %, and README.md says that "a spare is the sample again once it fits".
- What it did: vial A stayed a spare, and its notice and the button to accept it went. The page
  said "Left out of the plan: sample 1 (1 %). There's too little stock", and asked for 2.000 g of
  vial A, to make sample 2. That leaves too little for sample 1, and no stock to make it again.
  Taking the reading back does make vial A the sample.

**3. Some strengths with a decimal comma are refused, and the message doesn't say why.**

- Input: Enter `1,250 ppm` or `3,125 ppb` as the strength of sample 1.
- Right answer: README.md says "A decimal comma works as well as a point", with no exception, and
  `1.250 ppm`, `1,250 %` and `0,125 ppm` are all taken. If these are to be refused because the comma
  could mark thousands, as looks deliberate, she has to be told that.
- What it did: it said "Type a strength up to 100 % with its unit, such as 0.1 %, 5 ppm or 2 ppb",
  which is what she had typed.

### For the owner to decide

README.md or the claims allow each of these, and each was seen.

- **Removing one sample can cost the others.** Set the stock on hand to 0.1 and the limit to 1. Fill
  in a series with 0.1 %, 3, 2 samples and 4 g, record 0.054, and remove sample 1. Vial A is left
  without its solvent, and the other sample is left out: "0.257 g would do". Finishing vial A as it
  was planned would have made it.
- **A slip that she accepts carries over to the next batch.** Record 0.020, 1.980, 0.059 and 5.000,
  and accept vial B. **Start again** "With the same samples" then aims at 11.66 ppm, and the 10 ppm
  that she asked for is gone.
- **The downloads don't mention a sample that's left out.** With bug 2's series, each has one row,
  and no sign that a second sample was wanted. The printout has the notice.
- **A long reading is cut short in the worksheet on the screen.** With a step of 0.00001, 30 mL
  vials and 20 g of sample 1, a recorded 21.39687 doesn't fit its field. It's whole on paper.

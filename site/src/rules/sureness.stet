// What a Plan promises about its uncertainties. Like promises.stet, this works them out afresh, and
// here in whole numbers of any size, so that nothing is rounded.
import ./plan { Plan }
import ./request { Bench }
import ./sheet { Sheet }
import ./uncertainties

// In nanograms.
pub spec fn error_of(bench: Bench) -> Int { bench.stated_error else (500 * bench.step) }

// The product of dose + `extra`, in nanograms, over the doses on the way to a vial that get
// solvent. So one more than its uncertainty is this with the error, divided by this with nothing.
pub spec fn product(made: Sheet, index: Size, extra: Int) -> Int {
  decreases index

  vial = made.vials.get(index) else return 1
  above = if vial.source is :vial(source) and source < index {
    product(made, source, extra)
  } else {
    1
  }

  if vial.solvent == 0 { above } else { above * (1000 * vial.dose + extra) }
}

pub proof fn uncertainty_is_the_product(made: Sheet, index: Size) {
  require index < made.vials.size
  require every at, vial in made.vials {
    if vial.source is :vial(source) { source < at }
  }

  claim if uncertainties.of(made, :vial(index)) returns found {
    found.high.value() == product(made, index, error_of(made.request.bench))
      and found.nominal.value() == product(made, index, 0)
  }

  decreases index

  if made.vials[index].source is :vial(source) { uncertainty_is_the_product(made, source) }
}

// The limit is in billionths of a percent.
pub proof fn no_sample_is_over_the_limit(approved: Plan, index: Size) {
  require index < approved.sheet.vials.size and approved.sheet.vials[index].purpose is :sample(_)

  spec high = product(approved.sheet, index, error_of(approved.sheet.request.bench))
  spec nominal = product(approved.sheet, index, 0)
  claim if approved.sheet.request.limit is some(limit) {
    (high - nominal) * 100_000_000_000 <= limit * nominal
  }

  uncertainty_is_the_product(approved.sheet, index)
}

// What really went into a vial, in nanograms.
pub spec data Truth { dose: Int, solvent: Int }

// No weighing is off by more than the balance's error, and solvent that wasn't weighed isn't there.
spec fn is_within_error(made: Sheet, truths: [Truth]) -> Bool {
  error = error_of(made.request.bench)
  truths.size == made.vials.size and every index, vial in made.vials {
    truths[index].dose >= 0
      and truths[index].solvent >= 0
      and -error <= truths[index].dose - 1000 * vial.dose <= error
      and -error <= truths[index].solvent - 1000 * vial.solvent <= error
      and (vial.solvent > 0 or truths[index].solvent == 0)
  }
}

// A vial is weaker than its source by dose ÷ (dose + solvent). So its true strength is to the one
// that its weights give as `true_part` is to `stated_part`.
spec fn true_part(made: Sheet, truths: [Truth], index: Size) -> Int {
  decreases index

  if index >= min(made.vials.size, truths.size) { return 1 }
  vial = made.vials[index]
  above = if vial.source is :vial(source) and source < index {
    true_part(made, truths, source)
  } else {
    1
  }

  above * (truths[index].dose * (1000 * vial.dose + 1000 * vial.solvent))
}

spec fn stated_part(made: Sheet, truths: [Truth], index: Size) -> Int {
  decreases index

  if index >= min(made.vials.size, truths.size) { return 1 }
  vial = made.vials[index]
  above = if vial.source is :vial(source) and source < index {
    stated_part(made, truths, source)
  } else {
    1
  }

  above * (1000 * vial.dose * (truths[index].dose + truths[index].solvent))
}

// `actual` ÷ `stated` is no further from 1, either way, than `high` ÷ `nominal` is.
spec fn is_as_near(actual: Int, stated: Int, high: Int, nominal: Int) -> Bool {
  actual >= 0
    and stated >= 0
    and 0 <= nominal <= high
    and actual * nominal <= high * stated
    and actual * nominal + high * stated >= 2 * (nominal * stated)
}

pub proof fn true_strength_is_within_the_uncertainty(made: Sheet, truths: [Truth], index: Size) {
  require index < made.vials.size and is_within_error(made, truths)

  spec error = error_of(made.request.bench)
  claim is_as_near(
    true_part(made, truths, index),
    stated_part(made, truths, index),
    product(made, index, error),
    product(made, index, 0),
  )

  decreases index

  spec vial = made.vials[index]
  spec dose = 1000 * vial.dose
  spec solvent = 1000 * vial.solvent
  spec truth = truths[index]
  spec actual = truth.dose * (dose + solvent)
  spec stated = dose * (truth.dose + truth.solvent)
  spec high = if vial.solvent == 0 { 1 } else { dose + error }
  spec nominal = if vial.solvent == 0 { 1 } else { dose }
  if vial.solvent > 0 {
    one_transfer(dose, solvent, truth.dose, truth.solvent, error)
  }

  if vial.source is :vial(source) and source < index {
    true_strength_is_within_the_uncertainty(made, truths, source)
    nearness_multiplies(
      true_part(made, truths, source),
      stated_part(made, truths, source),
      product(made, source, error),
      product(made, source, 0),
      actual,
      stated,
      high,
      nominal,
    )
  }
}

// The worst that can happen is a heavy dose with light solvent, or the reverse.
proof fn one_transfer(dose: Int, solvent: Int, true_dose: Int, true_solvent: Int, error: Int) {
  require dose >= 0 and solvent >= 0 and true_dose >= 0 and true_solvent >= 0
  require -error <= true_dose - dose <= error and -error <= true_solvent - solvent <= error
  claim is_as_near(
    true_dose * (dose + solvent),
    dose * (true_dose + true_solvent),
    dose + error,
    dose,
  )
}

proof fn nearness_multiplies(
  actual: Int,
  stated: Int,
  high: Int,
  nominal: Int,
  next_actual: Int,
  next_stated: Int,
  next_high: Int,
  next_nominal: Int,
) {
  require is_as_near(actual, stated, high, nominal)
  require is_as_near(next_actual, next_stated, next_high, next_nominal)
  claim is_as_near(
    actual * next_actual,
    stated * next_stated,
    high * next_high,
    nominal * next_nominal,
  )

  bounds_multiply(
    actual * nominal,
    nominal * stated,
    high * stated,
    next_actual * next_nominal,
    next_nominal * next_stated,
    next_high * next_stated,
  )
}

// Each `value` is no further from its `middle` than its `top` is.
proof fn bounds_multiply(
  value: Int,
  middle: Int,
  top: Int,
  next_value: Int,
  next_middle: Int,
  next_top: Int,
) {
  require 0 <= value <= top and 0 <= middle <= top and value + top >= 2 * middle
  require 0 <= next_value <= next_top
    and 0 <= next_middle <= next_top
    and next_value + next_top >= 2 * next_middle
  claim value * next_value <= top * next_top
  claim value * next_value + top * next_top >= 2 * (middle * next_middle)
}

// What every Plan promises to the person at the balance. These are worded from SPEC.md, and add up
// the weights afresh, so that they don't share a slip with the check in plan.stet.
import ./plan { Plan }
import ./sheet { Sheet, Source, Vial }

// What these vials draw from a source.
pub spec fn drawn(vials: [Vial], source: Source) -> Int {
  vials.filter(vial => vial.source == source).sum(vial => vial.dose)
}

pub proof fn every_vial_has_a_dose(approved: Plan, index: Size) {
  require index < approved.sheet.vials.size
  claim approved.sheet.vials[index].dose > 0
}

pub proof fn planned_weighings_suit_the_balance(approved: Plan, index: Size) {
  require index < approved.sheet.vials.size

  spec vial = approved.sheet.vials[index]
  spec bench = approved.sheet.request.bench
  claim if 2 * index >= approved.sheet.done {
    vial.dose % bench.step == 0 and vial.dose >= bench.minimum
  }

  claim if 2 * index + 1 >= approved.sheet.done and vial.solvent != 0 {
    vial.solvent % bench.step == 0 and vial.solvent >= bench.minimum
  }
}

pub proof fn no_vial_overflows(approved: Plan, index: Size) {
  require index < approved.sheet.vials.size

  spec vial = approved.sheet.vials[index]
  spec bench = approved.sheet.request.bench
  claim vial.dose + vial.solvent <= bench.vial_volume * bench.density
}

// When she reaches for a source, it has been made, and still has enough in it after its loss.
pub proof fn no_source_runs_dry(approved: Plan, index: Size) {
  require index < approved.sheet.vials.size

  spec vials = approved.sheet.vials
  spec wanted = drawn(vials[..index], vials[index].source) + vials[index].dose
  claim match vials[index].source {
    :stock => wanted <= approved.sheet.request.stock.weight
    :vial(source) =>
      source < index and wanted + vials[source].lost <= vials[source].dose + vials[source].solvent
  }

  draws_only_grow(vials, vials[index].source, index)
}

proof fn draws_only_grow(vials: [Vial], source: Source, index: Size) {
  require index < vials.size and vials[index].source == source
  claim drawn(vials[..index], source) + vials[index].dose
    <= vials.sum(vial => if vial.source == source { vial.dose } else { 0 })

  if index + 1 < vials.size { draws_only_grow(vials[..vials.size - 1], source, index) }
}

// Nothing more is weighed into a vial that has a loss, and it never parts with more than it held.
pub proof fn losses_are_possible(approved: Plan, index: Size) {
  require index < approved.sheet.vials.size

  spec vial = approved.sheet.vials[index]
  spec last_weighing = if vial.solvent == 0 { 2 * index } else { 2 * index + 1 }
  claim if vial.lost > 0 { last_weighing < approved.sheet.done }
  claim vial.lost + drawn(approved.sheet.vials, :vial(index)) <= vial.dose + vial.solvent
}

// An id names just one target, so a sample can't be judged by another target's needs.
pub proof fn ids_are_distinct(approved: Plan, first: Size, second: Size) {
  require first < second < approved.sheet.request.targets.size

  spec targets = approved.sheet.request.targets
  claim targets[first].id != targets[second].id
}

pub proof fn every_sample_was_asked_for(approved: Plan, index: Size) {
  require index < approved.sheet.vials.size

  claim if approved.sheet.vials[index].purpose is :sample(id) {
    any target in approved.sheet.request.targets { target.id == id }
  }
}

pub proof fn no_target_has_two_samples(approved: Plan, first: Size, second: Size) {
  require first < second < approved.sheet.vials.size

  spec vials = approved.sheet.vials
  claim if vials[first].purpose is :sample(id) { vials[second].purpose != :sample(id) }
}

// The vial at `index` is the sample of the target in this `row` of the request.
spec fn is_sample_for(made: Sheet, index: Size, row: Size) -> Bool {
  index < made.vials.size
    and row < made.request.targets.size
    and made.vials[index].purpose == :sample(made.request.targets[row].id)
}

pub proof fn samples_keep_their_amounts(approved: Plan, index: Size, row: Size) {
  require is_sample_for(approved.sheet, index, row)

  spec vial = approved.sheet.vials[index]
  spec kept = vial.dose + vial.solvent - vial.lost - drawn(approved.sheet.vials, :vial(index))
  claim kept >= approved.sheet.request.targets[row].amount
}

// A vial is weaker than its source by the share of its weight that's the dose.
pub spec fn strength_by_weight(made: Sheet, index: Size) -> F64 {
  decreases index

  vial = made.vials.get(index) else return 0.0
  from: F64 = match vial.source {
    :stock => made.request.stock.strength
    :vial(source) => if source < index { strength_by_weight(made, source) } else { 0.0 }
  }

  from * F64(vial.dose) / F64(vial.dose + vial.solvent)
}

// This is in floating point, and the last term allows for its rounding.
pub proof fn samples_are_within_the_tolerance(approved: Plan, index: Size, row: Size) {
  require is_sample_for(approved.sheet, index, row)

  spec wanted = approved.sheet.request
  spec share = strength_by_weight(approved.sheet, index) / wanted.targets[row].strength
  claim (share - 1.0).abs() <= F64(wanted.tolerance) / 10_000.0 + 1e-12

  strengths_agree(approved, index)
}

proof fn strengths_agree(approved: Plan, index: Size) {
  require index < approved.sheet.vials.size
  claim if approved.sheet.strength(:vial(index)) returns strength {
    identical(strength, strength_by_weight(approved.sheet, index))
  }

  decreases index

  if approved.sheet.vials[index].source is :vial(source) { strengths_agree(approved, source) }
}

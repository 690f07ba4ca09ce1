// What every Plan promises to the person at the balance. These are worded from SPEC.md, and add up
// the weights afresh, so that they don't share a slip with the check in plan.stet.
import ./plan { Plan }
import ./sheet { Source, Vial }

// What these vials draw from a source.
pub spec fn drawn(vials: [Vial], source: Source) -> Int {
  vials.filter(vial => vial.source == source).sum(vial => vial.dose)
}

pub proof fn planned_weighings_suit_the_balance(approved: Plan, index: Size) {
  require index < approved.sheet.vials.size

  spec vial = approved.sheet.vials[index]
  spec bench = approved.sheet.request.bench
  claim if 2 * index >= approved.sheet.done {
    vial.dose % bench.step == 0 and vial.dose >= bench.minimum
  }

  claim if 2 * index + 1 >= approved.sheet.done and vial.solvent != 0 {
    vial.solvent % bench.step == 0 and vial.solvent >= bench.minimum
  }
}

pub proof fn no_vial_overflows(approved: Plan, index: Size) {
  require index < approved.sheet.vials.size

  spec vial = approved.sheet.vials[index]
  spec bench = approved.sheet.request.bench
  claim vial.dose + vial.solvent <= bench.vial_volume * bench.density
}

// When she reaches for a source, it has been made, and still has enough in it.
pub proof fn no_source_runs_dry(approved: Plan, index: Size) {
  require index < approved.sheet.vials.size

  spec vials = approved.sheet.vials
  spec wanted = drawn(vials[..index], vials[index].source) + vials[index].dose
  claim match vials[index].source {
    :stock => wanted <= approved.sheet.request.stock.weight
    :vial(source) => source < index and wanted <= vials[source].dose + vials[source].solvent
  }

  draws_only_grow(vials, vials[index].source, index)
}

proof fn draws_only_grow(vials: [Vial], source: Source, index: Size) {
  require index < vials.size and vials[index].source == source
  claim drawn(vials[..index], source) + vials[index].dose
    <= vials.sum(vial => if vial.source == source { vial.dose } else { 0 })

  if index + 1 < vials.size { draws_only_grow(vials[..vials.size - 1], source, index) }
}

pub proof fn samples_keep_their_amounts(approved: Plan, index: Size) {
  require index < approved.sheet.vials.size

  spec vial = approved.sheet.vials[index]
  spec kept = vial.dose + vial.solvent - drawn(approved.sheet.vials, :vial(index))
  claim if vial.purpose is :sample(id) {
    any target in approved.sheet.request.targets { target.id == id and kept >= target.amount }
  }
}

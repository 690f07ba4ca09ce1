// Finds readings and losses that can't all be true.
import ./plan { Plan }
import ./promises { drawn }
import ./sheet { Sheet, Source, Vial }

pub type Conflict = overflows(vial: Size) | overdraws(Source)

// By the readings and losses alone, no vial has overflowed, and no source has parted with more than
// it held.
pub spec fn could_be_true(made: Sheet) -> Bool {
  begun = made.vials[..min(made.vials.size, (made.done + 1) / 2)]
  bench = made.request.bench
  drawn(begun, :stock) <= made.request.stock.weight and every index in 0..begun.size {
    poured = begun[index].dose + if 2 * index + 1 < made.done { begun[index].solvent } else { 0 }
    drawn(begun, :vial(index)) + begun[index].lost <= poured <= bench.vial_volume * bench.density
  }
}

pub proof fn a_plan_could_be_true(approved: Plan) {
  claim could_be_true(approved.sheet)

  spec vials = approved.sheet.vials
  spec count = (approved.sheet.done + 1) / 2
  prove every source: Source {
    drawn(vials[..count], source)
      <= vials.sum(vial => if vial.source == source { vial.dose } else { 0 })
  } by {
    first_vials_draw_no_more(vials, count, source)
  }

  prove if count > 0 { drawn(vials[..count], :vial(count - 1)) == 0 }
}

proof fn first_vials_draw_no_more(vials: [Vial], count: Size, source: Source) {
  require count <= vials.size
  claim drawn(vials[..count], source)
    <= vials.sum(vial => if vial.source == source { vial.dose } else { 0 })

  if count < vials.size {
    first_vials_draw_no_more(vials[..vials.size - 1], count, source)
  }
}

// Returns the draft without the vials that are only planned, or fails with a Conflict.
pub fn checked_facts(draft: Sheet) -> Sheet {
  claim succeeds == could_be_true(draft)
  claim if succeeds { identical(result, draft.started()) }

  facts = draft.started()
  if find_conflict(facts) is some(conflict) { fail conflict }
  facts
}

fn find_conflict(take facts: Sheet) -> Conflict? {
  proved require facts.vials.size == facts.started_count()
  claim (result is none) == could_be_true(old facts)

  if facts.open_vial() is some(open) { facts.vials[open].solvent = 0 }
  spec begun = (old facts).vials[..facts.vials.size]
  prove every source: Source {
    facts.vials.sum(vial => if vial.source == source { vial.dose } else { 0 })
      == drawn(begun, source)
  }

  capacity = facts.request.bench.capacity()
  if facts.vials.find_where(it => it.total() > capacity) is some(vial) { return :overflows(vial) }
  :overdraws(try facts.sources().first_where(it => facts.left(it) < 0))
}

// A sheet says what to weigh into what. It may be a draft that breaks the rules, unlike a Plan.
import json { Json }
import ./request { Request, Target }
import ./weights { Weight }

pub type Source = stock | vial(Size)

// A spare was begun as a sample, but didn't come out as one, or is no longer wanted.
pub type Purpose = sample(target_id: Int) | intermediate(strength: F64) | spare(target_id: Int)

// What a vial was meant to be.
pub fn Purpose.aim(self) -> Purpose {
  if self is :spare(id) { :sample(id) } else { self }
}

// A vial gets two weighings: a dose from its source, and then solvent. The dose goes first so that
// the solvent can make up for a slip in it. If `solvent` is 0, there's no second weighing.
pub data Vial {
  source: Source,
  purpose: Purpose,
  dose: Weight = 0,
  solvent: Weight = 0,
  // All that has been spilled or carried away since it was finished.
  lost: Weight = 0,
}

// The vials are in the order that they're made. Each has two *positions*, numbered from 0: one for
// its dose, and one for its solvent. `done` is the position just after the latest reading from the
// balance, and the weights from there on are only planned.
pub data Sheet { request: Request, vials: List<Vial> = [], done: Size = 0 }
pub Sheet is Json

pub fn dose_position(vial: Int) -> Int { 2 * vial }
pub fn solvent_position(vial: Int) -> Int { 2 * vial + 1 }
pub fn vial_at(position: Size) -> Size { position / 2 }
pub fn is_dose(position: Int) -> Bool { position % 2 == 0 }

pub fn Vial.total(self) -> Int { @dose + @solvent }

pub fn Sheet.position_count(self) -> Size { 2 * @vials.size }

// All that a source ever has in it, apart from what it has lost.
pub fn Sheet.held(self, source: Source) -> Int {
  match source {
    :stock => @request.stock.weight
    :vial(index) => @vials[index].total() - @vials[index].lost
  }
}

pub fn Sheet.given(self, source: Source) -> Int {
  @vials.sum(vial => if vial.source == source { vial.dose } else { 0 })
}

// What a source has in it when every vial has been made.
pub fn Sheet.left(self, source: Source) -> Int { @held(source) - @given(source) }

// The strength that the weights really give, whatever was aimed at.
pub fn Sheet.strength(self, source: Source) -> F64 {
  :vial(index) = source else return @request.stock.strength
  vial = @vials[index]
  diluted(@strength(vial.source), vial.dose, vial.total())
}

pub fn diluted(strength: F64, dose: Int, total: Int) -> F64 { strength * F64(dose) / F64(total) }

// The position of the vial that is a target's sample.
pub fn Sheet.sample_of(self, target_id: Int) -> Size? {
  @vials.find_where(vial => vial.purpose == :sample(target_id))
}

// The target that a vial is the sample for.
pub fn Sheet.target_of(self, index: Size) -> Target? {
  :sample(id) = @vials[index].purpose else return none
  @request.target(id)
}

// The targets that have no sample.
pub fn Sheet.missing(self) -> List<Target> {
  @request.targets.filter(target => @sample_of(target.id) is none)
}

pub fn Sheet.drops_a_sample_of(self, other: Sheet) -> Bool {
  @missing().any(target => other.sample_of(target.id) is not none)
}

// The stock, and then every vial.
pub fn Sheet.sources(self) -> List<Source> {
  claim result.size == @vials.size + 1 and result[0] == :stock
  claim every index, _ in @vials { result[index + 1] == :vial(index) }

  [Source.stock] + List.filled_by(@vials.size, index => Source.vial(index))
}

// How many transfers it is from the stock.
pub fn Sheet.depth(self, source: Source) -> Int {
  :vial(index) = source else return 0
  1 + @depth(@vials[index].source)
}

// The weight of a weighing, whether it has been read or is planned.
pub fn Sheet.weight_at(self, position: Size) -> Weight {
  vial = @vials[vial_at(position)]
  if is_dose(position) { vial.dose } else { vial.solvent }
}

// What goes into which vial, whatever its weight. The position tells solvent from a dose.
pub data Pour { position: Size, source: Source }

// Returns none if the sheet has no such weighing.
pub fn Sheet.pour_at(self, position: Size) -> Pour? {
  vial = try @vials.get(vial_at(position))
  if @weight_at(position) > 0 { Pour { position, source: vial.source } } else { none }
}

pub fn Sheet.with_reading(self, position: Size, reading: Weight) -> Sheet {
  var draft = Sheet { ..self, done: max(@done, position + 1) }
  edit vial = draft.vials[vial_at(position)]
  if is_dose(position) { vial.dose = reading } else { vial.solvent = reading }
  draft
}

pub fn Sheet.with_loss(self, index: Size, lost: Weight) -> Sheet {
  var draft = self
  draft.vials[index].lost = lost
  draft
}

// A vial is *open* from its dose until the next reading, and only then can planning give it
// solvent. After that it's *closed*. The three counts below differ only in the open vial:
//
//   The open vial           started   finished   closed
//   awaits its solvent      yes       no         no
//   is to get no solvent    yes       yes        no
pub fn Sheet.open_vial(self) -> Size? {
  if is_dose(@done) { none } else { vial_at(@done) }
}

// How many vials have something in them.
pub fn Sheet.started_count(self) -> Size { (@done + 1) / 2 }

// How many vials have had all of the weighings that are planned for them.
pub fn Sheet.finished_count(self) -> Size { vial_at(@next_weighing() else @position_count()) }

// How many vials have weights that planning can't change.
pub fn Sheet.closed_count(self) -> Size { vial_at(@done) }

// A vial that gets no solvent is *neat*, and the position of its solvent isn't a weighing. So step
// from one weighing to another with the functions below, and not by adding 1.
pub fn Sheet.weighings(self) -> List<Size> {
  List.filled_by(@position_count(), position => Size(position)).filter(it => @weight_at(it) > 0)
}

pub fn Sheet.first_weighing_from(self, start: Size) -> Size? {
  @weighings().first_where(it => it >= start)
}

fn Sheet.last_weighing_before(self, stop: Size) -> Size? {
  @weighings().last_where(it => it < stop)
}

pub fn Sheet.next_weighing(self) -> Size? {
  claim if result is some(next) { @done <= next < 2 * @vials.size and @weight_at(next) > 0 }
  claim every skipped in @done..(result else (2 * @vials.size)) { @weight_at(skipped) == 0 }

  @first_weighing_from(@done)
}

pub fn Sheet.last_reading(self) -> Size? {
  spec end = min(@done, 2 * @vials.size)
  claim if result is some(latest) { latest < end and @weight_at(latest) > 0 }
  claim every later in 0..end {
    (result is some(latest) and later <= latest) or @weight_at(later) == 0
  }

  @last_weighing_before(@done)
}

// What `done` is when just the weighings before `stop` have been read. If the last of those is a
// neat vial's dose, that vial is open.
pub fn Sheet.done_before(self, stop: Size) -> Size {
  if @last_weighing_before(stop) is some(latest) { latest + 1 } else { 0 }
}

// Closes the open vial with no solvent if it's neat in `model`, so that planning can't give it any.
// That's no reading of hers, so put `done` back once the planning is over.
pub fn Sheet.keeping_neat(self, model: Sheet) -> Sheet {
  if @open_vial() is some(open) and model.vials[open].solvent == 0 {
    @with_reading(solvent_position(open), 0)
  } else {
    self
  }
}

// The same sheet, without the vials that are only planned.
pub fn Sheet.started(self) -> Sheet { Sheet { ..self, vials: @vials[..@started_count()] } }

// Two sheets have the same request, and say the same about everything that has been weighed or
// lost.
pub spec fn has_same_facts(before: Sheet, after: Sheet) -> Bool {
  identical(after.request, before.request)
    and after.done == before.done
    and every index in 0..min(before.vials.size, (before.done + 1) / 2) {
      index < after.vials.size
        and after.vials[index].source == before.vials[index].source
        and after.vials[index].dose == before.vials[index].dose
        and after.vials[index].lost == before.vials[index].lost
        and (2 * index + 1 >= before.done
          or after.vials[index].solvent == before.vials[index].solvent)
    }
}

// The second sheet begins with the first one's vials, though their weights may differ.
pub spec fn extends_tree(before: Sheet, after: Sheet) -> Bool {
  before.vials.size <= after.vials.size and every index, vial in before.vials {
    after.vials[index].source == vial.source and identical(after.vials[index].purpose, vial.purpose)
  }
}

// Every target that has a sample in the first sheet has one in the second.
pub spec fn has_samples_of(before: Sheet, after: Sheet) -> Bool {
  every target in before.request.targets {
    if has_sample(before, target) { has_sample(after, target) }
  }
}

pub spec fn has_sample(made: Sheet, target: Target) -> Bool {
  any vial in made.vials { vial.purpose == :sample(target.id) }
}

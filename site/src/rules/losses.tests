import random
import ./afternoons { take_back, weighed, with_targets }
import ./audit
import ./conflicts { Conflict }
import ./fixtures { mg, request_for }
import ./readings
import ./request { Request, Target }
import ./uncertainties

// Vial A is the 1 % sample, with 280 mg over. Vial B is an intermediate of 2 g, drawn from it, and
// vial C, of 1 ppm, is to draw 53 mg from that.
fn row(milligrams: [Int]) -> Plan { weighed(request_for([0.01, 1e-6]), milligrams) }

// Vial A has 210 mg of stock for a sample of 200 mg. The tolerance would let solvent top it up.
fn neat_vial() -> Plan {
  weighed(Request { ..request_for([0.1], amount: mg(200)), tolerance: 2000 }, [210])
}

test "a loss that the plan can spare changes nothing else" {
  current = row([528, 4752, 20, 1980])
  (index, lost) = each((0, 1), (0, mg(260)), (1, mg(1947)))
  expect note(current, index, lost).sheet == current.sheet.with_loss(index, lost)
}

test "a source that's left a little short gives a lighter dose" {
  made = note(row([528, 4752, 20, 1980]), 1, mg(1950)).sheet
  expect made.vials.size == 3 and made.vials[2].source == :vial(1) and made.vials[2].dose == mg(50)
}

test "a source that's left with too little is replaced, until the loss is cleared" {
  current = row([528, 4752, 20, 1980])
  emptied = note(current, 1, mg(2000))
  expect emptied.sheet.missing().is_empty() and emptied.sheet.given(:vial(1)) == 0
  expect note(emptied, 1, 0) == current
}

test "a sample that has nothing more to give stays the sample, and supplies no other" {
  made = note(row([528, 4752]), 0, mg(280)).sheet
  expect made.sample_of(1) == 0 and made.given(:vial(0)) == 0 and made.missing().is_empty()
}

test "a sample that's left short is made again, until the loss is lowered" {
  short = note(row([528, 4752, 20, 1980]), 0, mg(260) + 1)
  expect short.sheet.vials[0].purpose == :spare(1) and short.sheet.sample_of(1) == 3

  mended = note(short, 0, mg(260)).sheet
  expect mended.sample_of(1) == 0 and mended.vials.size == 3
}

test "a vial can't part with more than it held, whichever figure comes last" {
  drawn = row([528, 4752, 20, 1980, 53])
  expect note(drawn, 1, mg(1947) + 1) fails Conflict.overdraws(:vial(1))

  spilled = note(row([528, 4752, 20, 1980]), 1, mg(1940))
  expect readings.record(spilled, 4, mg(61)) fails Conflict.overdraws(:vial(1))
  expect readings.record(spilled, 3, mg(1919)) fails Conflict.overdraws(:vial(1))
}

test "a neat vial isn't topped up with solvent to make up for its loss" {
  made = note(neat_vial(), 0, mg(15)).sheet
  expect made.vials[0].solvent == 0 and made.done == 1 and made.sample_of(1) == 1
}

test "a neat vial with a loss gets no solvent for a new target, or as the loss is cleared" {
  weaker = request_for([0.01], amount: mg(2000)).targets
  expect with_targets(neat_vial(), weaker).sheet.next_weighing() == 1

  spilled = with_targets(note(neat_vial(), 0, mg(5)), weaker)
  expect spilled.sheet.vials[0].lost == mg(5) and spilled.sheet.next_weighing() == 2
  expect note(spilled, 0, 0).sheet.next_weighing() == 2
}

test "clearing a loss gives a neat vial no solvent, though that would bring in another sample" {
  var wanted = copy neat_vial().sheet.request
  wanted.stock.weight = mg(210)
  wanted.targets.push(Target { id: 2, strength: 0.01, amount: mg(250) })
  cleared = note(reworking.change_request(note(neat_vial(), 0, mg(5)), wanted), 0, 0)
  expect cleared.sheet.vials[0].solvent == 0
  expect routing.complete(cleared).sheet.vials[0].solvent > 0
}

test "taking a reading back takes its vial's loss, and no other" {
  spilled = note(note(row([528, 4752, 20, 1980]), 0, mg(5)), 1, mg(1500))
  expect take_back(spilled) == note(row([528, 4752, 20]), 0, mg(5))
  expect take_back(note(neat_vial(), 0, mg(5))).sheet.vials.all(it => it.lost == 0)
}

test "any loss keeps the rules, and leaves every finished vial as it was" (seed: u32) {
  set_time_limit(120s)
  var rng = random.new(seed)
  for current in afternoons.plans(seed, each(false, true)) {
    before = current.sheet
    (index, lost) = afternoons.any_loss(before, edit rng) else continue
    noted = note(current, index, lost)
    cleared = note(noted, index, 0).sheet
    expect noted.sheet.vials[index].lost == lost and not cleared.drops_a_sample_of(noted.sheet)

    for after in [noted.sheet, cleared] {
      audit.carry_out(after)
      expect after.done == before.done and after.finished_count() >= before.finished_count()
      for position in 0..before.done {
        expect after.weight_at(position) == before.weight_at(position)
      }

      for vial in 0..before.finished_count() {
        expect after.strength(:vial(vial)) == before.strength(:vial(vial))
        expect uncertainties.of(after, :vial(vial)) == uncertainties.of(before, :vial(vial))
      }
    }
  }
}

test "any loss that's put straight back leaves the very plan from before" (seed: u32) {
  set_time_limit(120s)
  var rng = random.new(seed)
  for current in afternoons.plans(seed, each(false, true)) {
    (index, lost) = afternoons.any_loss(current.sheet, edit rng) else continue
    noted = note(current, index, lost)
    expect enter(noted, current, index, current.sheet.vials[index].lost) == current
  }
}

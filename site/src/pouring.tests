// The question that's asked when a change swaps the weighing that she may have poured already.
import json
import random { Rng }
import test_tabs { BrowserTab, css, open_tab }
import ./rules/afternoons { positions_read }
import ./rules/examples
import ./rules/names
import ./rules/reworking
import ./rules/sheet { Sheet }
import ./rules/weights
import ./steps {
  can_record, enter, fill_series, instruction, question, recipes, start_again, weigh,
  weigh_as_planned,
}
import ./wording

with test_tabs

const b_into_c = "Had you already poured 0.525 g of vial B into vial C?"

// Vial C was to be drawn from vial B, and is now to be drawn from vial A.
fn swap_source(tab: BrowserTab) {
  weigh(tab, ["0.020", "1.980", "0.059", "5.841"])
  enter(tab, "Strength of sample 6", "100 ppm")
}

test "a dose that she had poured is recorded from the vial that she drew it from" {
  tab = open_tab("/")
  planned = recipes(tab)
  swap_source(tab)
  expect question(tab) == b_into_c and not can_record(tab)

  tab.click("I had poured it")
  expect tab.value("Strength of sample 6") == "100 ppt" and recipes(tab) == planned
  expect question(tab) == "" and instruction(tab) == "Weigh 0.525 g of vial B into vial C."
  weigh(tab, ["0.525"])
  expect tab.value("Dose in vial C") == "0.525" and tab.texts(css(".cell-source"))[2] == "vial B"
}

test "if she hadn't poured it, the change is kept and work goes on" {
  tab = open_tab("/")
  swap_source(tab)
  expect question(tab) == b_into_c

  tab.click("I hadn't poured it")
  expect tab.value("Strength of sample 6") == "100 ppm"
  expect question(tab) == "" and instruction(tab) == "Weigh 0.525 g of vial A into vial C."
  weigh(tab, ["0.525"])
  expect tab.value("Dose in vial C") == "0.525" and tab.texts(css(".cell-source"))[2] == "vial A"
}

test "through more changes it names the first weighing, and goes back to before them all" {
  tab = open_tab("/")
  swap_source(tab)
  enter(tab, "Tolerance on strength", "2")
  expect question(tab) == b_into_c

  tab.click("I had poured it")
  expect tab.value("Strength of sample 6") == "100 ppt"
  expect tab.value("Tolerance on strength") == "1"
}

test "the question goes if Undo makes that weighing the next again" {
  tab = open_tab("/")
  weigh(tab, ["0.020", "1.980", "0.059", "5.841", "0.525", "4.725"])
  tab.click("Remove sample 3")
  expect question(tab) == "Had you already poured 0.059 g of vial B into vial D?"
  expect tab.texts(css(".cell-source"))[3] == "vial C"

  tab.click("Undo")
  expect question(tab) == "" and instruction(tab) == "Weigh 0.059 g of vial B into vial D."
  weigh(tab, ["0.059"])
  expect tab.value("Dose in vial D") == "0.059"
}

test "a change in the weight alone doesn't ask" {
  tab = open_tab("/")
  weigh(tab, ["0.020", "1.980"])
  enter(tab, "Solvent in vial A", "1.890")
  expect question(tab) == "" and can_record(tab)
  expect instruction(tab) == "Weigh 0.057 g of vial A into vial B."
}

test "a correction that swaps the weighing is undone by her having poured it, as are later ones" {
  tab = open_tab("/")
  weigh(tab, ["0.020", "1.980", "0.060"])
  enter(tab, "Solvent in vial A", "1.990")
  expect question(tab) == "" and instruction(tab) == "Weigh 5.910 g of solvent into vial B."

  // No solvent can bring this dose to its strength, so vial B is left as it is.
  enter(tab, "Dose in vial B", "0.090")
  enter(tab, "Dose in vial A", "0.021")
  expect question(tab) == "Had you already poured 5.910 g of solvent into vial B?"
  tab.click("I had poured it")
  expect ["Dose in vial A", "Solvent in vial A", "Dose in vial B"].map(it => tab.value(it))
    == ["0.020", "1.990", "0.060"]
}

test "accepting a vial asks, if it swaps the weighing" {
  tab = open_tab("/")
  for _ in 0..4 { tab.click("Remove sample 3") }
  weigh(tab, ["0.020", "1.980", "0.060", "6.190"])
  enter(tab, "Tolerance on strength", "2")
  tab.click("I hadn't poured it")
  expect instruction(tab) == "Weigh 0.053 g of vial A into vial C."
  tab.click("Accept vial B as it is")
  expect question(tab) == "Had you already poured 0.053 g of vial A into vial C?"
}

test "undoing or redoing a change asks, as making it does" {
  tab = open_tab("/")
  swap_source(tab)
  tab.click("I hadn't poured it")
  tab.click("Undo")
  expect question(tab) == "Had you already poured 0.525 g of vial A into vial C?"
  tab.click("I hadn't poured it")
  tab.click("Redo")
  expect question(tab) == b_into_c
}

const solvent_into_a = "Had you already poured 3.780 g of solvent into vial A?"

fn with_dosed_sample_removed() -> BrowserTab {
  tab = open_tab("/")
  fill_series(tab, "1 %", "10", "1", "4")
  weigh(tab, ["0.420"])
  tab.click("Remove sample 1")
  tab
}

test "a change that leaves nothing to weigh asks, and both answers work, after a reload too" {
  tab = with_dosed_sample_removed()
  if each(false, true) { tab.reload() }
  expect question(tab) == solvent_into_a

  if each(false, true) {
    tab.click("I had poured it")
    expect tab.value("Strength of sample 1") == "1 %"
    expect instruction(tab) == "Weigh 3.780 g of solvent into vial A."
  } else {
    tab.click("I hadn't poured it")
    expect tab.texts(css(".cell-vial")) == ["A Spare"]
    expect tab.texts(css(".cell-left")) == ["0.420 g"] and tab.texts(css(".strength")) == ["10 %"]
  }

  tab.reload()
  expect question(tab) == ""
}

test "a sample that's added in place of the last doesn't get round the question" {
  tab = with_dosed_sample_removed()
  tab.click("Add a sample")
  enter(tab, "Amount of sample 1", "4")
  expect question(tab) == solvent_into_a and not can_record(tab)
}

test "with no reading, removing every sample asks nothing" {
  tab = open_tab("/")
  for _ in 0..6 { tab.click("Remove sample 1") }
  expect question(tab) == ""
}

test "having had nothing to weigh raises no question, and having nothing ends none" {
  tab = open_tab("/")
  for _ in 0..4 { tab.click("Remove sample 3") }
  weigh(tab, ["0.020", "1.980", "0.059", "5.841"])
  tab.click("Remove sample 2")
  expect question(tab) == b_into_c
  tab.click("I hadn't poured it")
  expect question(tab) == "" and not can_record(tab)
  tab.click("Add a sample")
  expect question(tab) == "" and instruction(tab) == "Weigh 0.525 g of vial B into vial C."

  enter(tab, "Strength of sample 2", "100 ppm")
  tab.click("Remove sample 2")
  expect question(tab) == b_into_c
}

test "an unanswered question outlasts a reload, and an answered one doesn't" {
  tab = open_tab("/")
  weigh(tab, ["0.020", "1.980", "0.059", "5.841"])
  enter(tab, "Uncertainty limit", "3.5")
  expect question(tab) == b_into_c
  tab.reload()
  expect question(tab) == b_into_c and not can_record(tab)

  tab.click("I had poured it")
  expect tab.value("Uncertainty limit") == "" and tab.is_visible("4 of 14 weighed")
  expect instruction(tab) == "Weigh 0.525 g of vial B into vial C."
  tab.reload()
  expect question(tab) == "" and can_record(tab)
}

test "a tab that's opened later has the question too" {
  swap_source(open_tab("/"))
  later = open_tab("/")
  expect question(later) == b_into_c and not can_record(later)
}

test "the question goes if she takes back a reading" {
  tab = open_tab("/")
  swap_source(tab)
  tab.click("Take back a reading")
  expect question(tab) == "" and instruction(tab) == "Weigh 5.841 g of solvent into vial B."
  expect tab.value("Strength of sample 6") == "100 ppm"
}

test "the question goes if she starts again" {
  tab = open_tab("/")
  swap_source(tab)
  start_again(tab)
  expect question(tab) == "" and instruction(tab).ends_with("of stock into vial A.")
}

test "a press that leaves a changed field neither records nor answers" {
  button = each("Record", "Exactly as planned")
  is_by_finger = each(false, true)
  tab = open_tab("/")
  weigh(tab, ["0.020", "1.980", "0.059", "5.841"])
  tab.type("Actual weight", "0.525")
  tab.type("Strength of sample 6", "100 ppm")
  if is_by_finger { tab.tap(button) } else { tab.double_click(button) }
  expect question(tab) == b_into_c and tab.texts(css(".count"))[0].starts_with("4 of")
}

test "a swap in another tab asks in both, and neither answer can erase the other's reading" {
  (first, second) = (open_tab("/"), open_tab("/"))
  swap_source(second)
  expect question(first) == b_into_c and question(second) == b_into_c

  second.click("I hadn't poured it")
  expect question(first) == b_into_c
  weigh(second, ["0.525"])
  expect question(first) == "" and first.value("Dose in vial C") == "0.525"
}

fn saved(tab: BrowserTab) -> Sheet {
  json.decode<Sheet>(tab.stored(:unsent, "plan") else panic("a plan is stored at the start"))
}

// What goes into which vial, such as "vial B into vial C".
fn pour_at(made: Sheet, position: Size) -> Text {
  wording.instruction(made, position).cut_text(" g of ").1 else panic("it has a weight")
}

fn next_pour(made: Sheet) -> Text? { pour_at(made, try made.next_weighing()) }

fn pick(edit rng: Rng, choices: [Str]) -> Text { choices[rng.below(choices.size)] }

fn click_if_offered(tab: BrowserTab, label: Str) {
  if tab.is_visible(label) and tab.is_enabled(label) { tab.click(label) }
}

// A weight that's right, or else a twentieth too heavy, which spoils a sample.
fn any_reading(made: Sheet, position: Size, edit rng: Rng) -> Text {
  percent = if rng.below(3) == 0 { 105 } else { 100 }
  weights.digits(
    weights.round_up(made.weight_at(position) * percent / 100, made.request.bench.step)
  )
}

type Deed =
  | weigh
  | set_strength
  | set_amount
  | add_or_remove
  | set_tolerance
  | set_minimum
  | correct
  | undo
  | redo
  | take_back
  | lose
  | reload
  | fill_series
  | accept

// A deed that's listed more often is drawn more often.
const deeds: List<Deed> = [
  :weigh, :weigh, :weigh, :set_strength, :set_strength, :set_amount, :add_or_remove, :set_tolerance,
  :set_minimum, :correct, :undo, :undo, :redo, :take_back, :lose, :lose, :reload, :reload,
  :fill_series, :take_back, :take_back, :accept,
]

// If the deed that's drawn can't be done, she tries to accept a vial.
fn do_anything(tab: BrowserTab, edit rng: Rng) -> Deed {
  made = saved(tab)
  sample = "sample {1 + rng.below(max(1, made.request.targets.size))}"
  readings = positions_read(made)
  deed = deeds[rng.below(deeds.size)]
  match deed {
    :weigh if can_record(tab) and made.next_weighing() is some(position) =>
      weigh(tab, [any_reading(made, position, edit rng)])
    :set_strength if not made.request.targets.is_empty() =>
      enter(tab, "Strength of {sample}", pick(edit rng, ["0.5 %", "100 ppm", "1 ppm", "20 ppb"]))
    :set_amount if not made.request.targets.is_empty() =>
      enter(tab, "Amount of {sample}", pick(edit rng, ["1", "7", "9"]))
    :add_or_remove => click_if_offered(tab, pick(edit rng, ["Remove {sample}", "Add a sample"]))
    :set_tolerance => enter(tab, "Tolerance on strength", pick(edit rng, ["0.1", "1", "10"]))
    :set_minimum => enter(tab, "Reliable minimum", pick(edit rng, ["0.005", "0.02", "0.2"]))
    :correct if not readings.is_empty() => {
      position = readings[rng.below(readings.size)]
      label =
        "{if position % 2 == 0 { "Dose" } else { "Solvent" }} in vial {names.letter(position / 2)}"
      enter(tab, label, any_reading(made, position, edit rng))
    }
    :undo => click_if_offered(tab, "Undo")
    :redo => click_if_offered(tab, "Redo")
    :take_back => click_if_offered(tab, "Take back a reading")
    :lose if made.finished_count() > 0 => {
      label = "Lost from vial {names.letter(rng.below(made.finished_count()))}"
      enter(tab, label, pick(edit rng, ["", "0.3", "1.9", "5"]))
    }
    :reload => tab.reload()
    :fill_series => fill_series(tab, pick(edit rng, ["50 %", "10 ppm"]), "10", "2", "5")
    else => click_if_offered(tab, "Accept vial {names.letter(rng.below(4))} as it is")
  }

  deed
}

// The readings that she has yet to retype, in the plan from before she took any back.
data Owed { before: Sheet, positions: List<Size> = [] }

// The first of those that the plan won't ask for in its turn.
fn Owed.ruled_out(self, made: Sheet) -> Size? {
  to_do = made.weighings().filter(it => it >= made.done).map(it => pour_at(made, it))
  for turn, position in @positions {
    if to_do.get(turn) != pour_at(@before, position) { return position }
  }

  none
}

// The plan and the weighing that she should be asked about.
fn due(made: Sheet, owed: Owed, unanswered: Sheet?) -> (Sheet, Size)? {
  if owed.ruled_out(made) is some(position) { return (owed.before, position) }
  earlier = try unanswered
  (earlier, try earlier.next_weighing())
}

test "whatever she does, a weighing that's swapped or taken back is asked for, or asked about" {
  set_time_limit(120s)
  var rng = random.new(each(0..12))
  tab = open_tab("/")
  tab.store(:unsent, "plan", json.encode(reworking.start(examples.threshold_row).sheet))
  weigh_as_planned(tab, 2 + rng.below(6))

  // This is the plan whose next weighing she has yet to answer for.
  var unanswered: Sheet? = none
  var owed = Owed { before: saved(tab) }
  var past = List<Owed>(), future = List<Owed>()
  for _ in 0..30 {
    before = saved(tab)
    was_told = unanswered is not none or owed.ruled_out(before) is none
    var deed: Deed? = none
    if due(before, owed, unanswered) is some((earlier, position)) and rng.below(3) == 0 {
      had_poured = rng.below(2) == 0
      tab.click(if had_poured { "I had poured it" } else { "I hadn't poured it" })
      expect saved(tab) == if had_poured { earlier } else { before }
      if not had_poured { owed.positions.retain(it => it < position) }
      if unanswered is some(told) and next_pour(told) == pour_at(earlier, position) {
        unanswered = none
      }

      if had_poured { unanswered = none }
    } else {
      deed = do_anything(tab, edit rng)
      after = saved(tab)
      if after.done != before.done {
        unanswered = none
      } else if unanswered is some(earlier) {
        if next_pour(after) == next_pour(earlier) { unanswered = none }
      } else if was_told and next_pour(before) is some(was) and next_pour(after) != was {
        if after.done > 0 { unanswered = before }
      }
    }

    made = saved(tab)
    if deed == :reload { (past, future) = ([], []) }
    if made != before {
      if deed == :undo {
        future.push(owed)
        owed = past.pop() else Owed { before }
      } else if deed == :redo {
        past.push(owed)
        owed = future.pop() else panic("it was undone")
      } else {
        past.push(copy owed)
        future.clear()
      }

      if deed == :take_back {
        if owed.positions.is_empty() { owed.before = before }
        owed.positions.insert(0, before.last_reading() else panic("she took one back"))
      }

      owed.positions.retain(it => it >= made.done)
    }

    if due(made, owed, unanswered) is some((earlier, position)) {
      expect question(tab) == "Had you already poured {wording.instruction(earlier, position)}?"
      expect not can_record(tab)
    } else {
      expect question(tab) == "" and can_record(tab) == (made.next_weighing() is not none)
    }
  }
}

// What she might do at the bench, so that tests can start from a plan that's partly made.
import random { Rng }
import ./fixtures { LikelyRequest, mg }
import ./losses
import ./plan { Plan }
import ./readings
import ./request { BalanceError, Bench, Limit, Request, Stock, Target }
import ./retakes { Progress }
import ./reworking
import ./rows
import ./sheet { Sheet }
import ./weights { Weight }

type Steps = Int where -30 <= it <= 30
type Percent = Int where 10 <= it <= 400

pub type Move =
  | slip(Steps)
  | blunder(Percent)
  | correct(which: u8, percent: Percent)
  | lose(which: u8, lost: Weight)
  | back
  | ask(LikelyRequest)
  | use_bench(Bench)
  | use_stock(Stock)
  | add
  | remove(which: u8)

// A move that there's nothing to make on is skipped, and one that's refused fails.
pub fn play(current: Progress, move: Move) -> Progress {
  made = current.plan.sheet
  (wanted, next) = (made.request, made.next_weighing())
  match move {
    :slip(steps) => weigh(current, next, 100, steps)
    :blunder(percent) => weigh(current, next, percent, 0)
    :correct(which, percent) => weigh(current, positions_read(made).get(which % 4), percent, 0)
    :lose(which, lost) if which % 4 < made.finished_count() =>
      current.changed_to(losses.note(current.plan, which % 4, lost))
    :lose(_, _) => current
    :back => current.take_back()
    :ask(likely) => ask(current, likely.request())
    :use_bench(bench) => ask(current, Request { ..wanted, bench })
    :use_stock(stock) => ask(current, Request { ..wanted, stock })
    :add => ask(current, Request { ..wanted, targets: wanted.targets + [rows.next_target(made)] })
    :remove(which) => {
      targets = wanted.targets.filter(it => it != wanted.targets.get(which % 4))
      ask(current, Request { ..wanted, targets })
    }
  }
}

// Records a percentage of the weight that's there now, and some steps more.
fn weigh(current: Progress, position: Size?, percent: Int, steps: Int) -> Progress {
  at = position else return current
  (made, step) = (current.plan.sheet, current.plan.sheet.request.bench.step)
  current.record(at, max(0, made.weight_at(at) * percent / 100 / step + steps) * step)
}

fn ask(current: Progress, wanted: Request) -> Progress {
  current.changed_to(reworking.change_request(current.plan, wanted))
}

// The plan for a request, once these readings have been recorded in turn.
pub fn weighed(wanted: Request, milligrams: [Int]) -> Plan {
  var current = reworking.start(wanted)
  for reading in milligrams {
    position = current.sheet.next_weighing() else panic("everything has been weighed")
    current = readings.record(current, position, mg(reading))
  }

  current
}

pub fn positions_read(made: Sheet) -> List<Size> { made.weighings().filter(it => it < made.done) }

pub fn take_back(current: Plan) -> Plan { Progress(current).take_back().plan }

pub fn with_targets(current: Plan, targets: [Target]) -> Plan {
  reworking.change_request(current, Request { ..current.sheet.request, targets })
}

pub fn with_limit(current: Plan, limit: Limit?) -> Plan {
  reworking.change_request(current, Request { ..current.sheet.request, limit })
}

pub fn with_error(current: Plan, error: BalanceError?) -> Plan {
  var wanted = copy current.sheet.request
  wanted.bench.stated_error = error
  reworking.change_request(current, wanted)
}

// Every plan that she sees in a few afternoons with short rows. This draws evenly from a seed,
// since generated values lean toward the simple, and seldom give an awkward strength or a tight
// fit. If she `has_limit`, she changes that or the balance's error now and then. The tests are
// handed bare plans, so no move remembers what an earlier one took back.
pub fn plans(seed: u32, has_limit: Bool) -> List<Plan> {
  var rng = random.new(seed), seen = List<Plan>()
  for _ in 0..4 {
    var wanted = any_request(edit rng)
    if has_limit { wanted.limit = any_limit(edit rng) }
    seen.push(reworking.start(wanted))
    for _ in 0..12 {
      current = seen[seen.size - 1]
      next = if has_limit and rng.below(6) == 0 {
        with_any_demand(current, edit rng)
      } else {
        (play(Progress(current), any_move(edit rng)) catch _ { continue }).plan
      }

      if next != current { seen.push(next) }
      if rng.below(6) == 0 and any_loss(next.sheet, edit rng) is some((index, lost)) {
        seen.push(losses.note(next, index, lost))
      }
    }
  }

  seen
}

// One of those, for a test that does a lot with it. It has something left to weigh, if any has.
pub fn one_plan(seed: u32, has_limit: Bool) -> Plan {
  seen = plans(seed, has_limit)
  unfinished = seen.filter(it => it.sheet.next_weighing() is not none)
  if unfinished.is_empty() { seen[0] } else { unfinished[Int(seed) % unfinished.size] }
}

pub fn any_request(edit rng: Rng) -> Request {
  var wanted = LikelyRequest {
    stock_decades: rng.below(3),
    stock_weight: rng.below(4),
    balance: rng.below(4),
    vial: rng.below(4),
    tolerance: rng.below(4),
    targets: [],
  }.request()

  decades = [2, 4, 9][rng.below(3)]
  for id in 1..=1 + rng.below(5) {
    digits = [100, 100, 200, 300, 500, 667, 950, 980][rng.below(8)]
    strength = F64.from_decimal(digits, -3 - rng.below(decades))
    amount = mg([250, 500, 1000, 2000, 3000, 5000, 7000][rng.below(7)])
    wanted.targets.push(Target { id, strength, amount })
  }

  wanted
}

pub fn any_limit(edit rng: Rng) -> Limit {
  [10, 30, 50, 100, 200, 250, 400, 1000][rng.below(8)] * 10_000_000
}

// A finished vial, and a weight that it could have lost, from nothing to all that it had left.
pub fn any_loss(made: Sheet, edit rng: Rng) -> (Size, Weight)? {
  if made.finished_count() == 0 { return none }

  index = rng.below(made.finished_count())
  most = made.started().left(:vial(index)) + made.vials[index].lost
  (index, most * [0, 1, 4, 7, 30, 98, 100][rng.below(7)] / 100)
}

fn with_any_demand(current: Plan, edit rng: Rng) -> Plan {
  if rng.below(2) == 0 { return with_limit(current, any_limit(edit rng)) }
  with_error(current, BalanceError.of([0, 30_000, 700_000, 2_000_000][rng.below(4)]))
}

pub fn any_move(edit rng: Rng) -> Move {
  match rng.below(12) {
    0 => :back
    1 => if rng.below(2) == 0 { :add } else { :remove(u8(rng.below(4))) }
    2 => :correct(u8(rng.below(4)), 50 + rng.below(200))
    3..=5 => :blunder(50 + rng.below(200))
    else => :slip(rng.below(7) - 3)
  }
}

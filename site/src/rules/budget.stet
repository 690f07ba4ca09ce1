// Shares out the uncertainty limit among the doses on the way to each sample. This only guides the
// search, so it works in floats. The cost of a dose is the logarithm of what it multiplies the
// uncertainty by, so that costs add up along a chain.
import ./request { Bench, Request, Target, hundred_percent, nanograms_per_microgram }
import ./sheet { Sheet, Source, dose_position }
import ./weights { round_down, round_up, to_weight }

// What the doses on the way to a sample may cost in all. The last factor lets in a chain that's
// right on the limit, however its floats were rounded.
fn allowance(wanted: Request) -> F64 {
  limit = wanted.limit else return F64.infinity()
  (F64(limit) / F64(hundred_percent)).log1p() * (1.0 + 1e-12)
}

fn cost(bench: Bench, dose: Int) -> F64 {
  (F64(bench.error()) / F64(dose * nanograms_per_microgram)).log1p()
}

// The cost of a dose that's weighed `slip` too light. A reading is never under the minimum.
fn cost_if_light(bench: Bench, dose: Int, slip: Int) -> F64 {
  cost(bench, max(dose - slip, bench.lightest()))
}

// The lightest dose that costs no more than this.
fn dose_costing(bench: Bench, share: F64) -> Int {
  micrograms = F64(bench.error()) / F64(nanograms_per_microgram) / share.expm1()
  round_up(to_weight(micrograms.ceil()), bench.step)
}

// What a vial would cost with this dose. One that has been read can't slip.
fn cost_in(made: Sheet, index: Size, dose: Int, slip: Int) -> F64 {
  if made.vials[index].solvent == 0 { return 0.0 }
  bench = made.request.bench
  if dose_position(index) < made.done {
    cost(bench, dose)
  } else {
    cost_if_light(bench, dose, slip)
  }
}

// Where a source is in `Sheet.sources`.
fn place(source: Source) -> Size {
  if source is :vial(index) { index + 1 } else { 0 }
}

// `doses` are the heaviest that each vial has the room and the supply for. `spare` is how much more
// each source could then give.
data Ceiling { doses: List<Int>, spare: List<Int> }

fn ceiling(made: Sheet, fill: Int) -> Ceiling {
  var spare = made.sources().map(it => made.held(it)), doses = List<Int>()
  for index, vial in made.vials {
    spare[place(vial.source)] -= vial.dose
    spare[index + 1] -= made.target_of(index)?.amount else 0
  }

  for index, vial in made.vials {
    if dose_position(index) < made.done {
      doses.push(vial.dose)
      continue
    }

    ratio = F64(vial.total()) / F64(vial.dose)
    most = min(to_weight(F64(fill) / ratio + 0.5), vial.dose + max(0, spare[place(vial.source)]))
    dose = max(vial.dose, round_down(most, made.request.bench.step))
    spare[index + 1] += to_weight(F64(dose - vial.dose) * ratio)
    doses.push(dose)
  }

  Ceiling { doses, spare }
}

// For each vial, the cost of the dearest way from it to a sample, with its own dose.
fn costs_onward(made: Sheet, doses: [Int], slip: Int) -> List<F64> {
  var costs = made.vials.map(it => if it.purpose is :sample(_) { 0.0 } else { -F64.infinity() })
  for index, vial in reverse made.vials {
    costs[index] += cost_in(made, index, doses[index], slip)
    if vial.source is :vial(source) { costs[source] = max(costs[source], costs[index]) }
  }

  costs
}

// The doses that bring a sheet within its limit even if each is weighed `slip` too light, or else
// as near to that as there's room and stock for. None is lighter than it is in the sheet.
pub fn doses_for_limit(made: Sheet, slip: Int) -> List<Int> {
  bench = made.request.bench
  var doses = made.vials.map(it => Int(it.dose))
  var most = ceiling(made, bench.capacity())
  as_they_are = costs_onward(made, doses, slip)
  at_best = costs_onward(made, most.doses, slip)

  var unspent = List.filled(made.vials.size + 1, allowance(made.request))
  for index, vial in made.vials {
    from = place(vial.source)
    if dose_position(index) >= made.done
        and vial.solvent > 0
        and as_they_are[index] > unspent[from] {
      // Each vial on the way is filled to the same share of the most that it could be.
      headroom = unspent[from] / at_best[index]
      heaviest = most.doses[index]
      wanted = if headroom > 1.0 {
        dose_costing(bench, headroom * cost_if_light(bench, heaviest, slip)) + slip
      } else {
        heaviest
      }

      supplied = round_down(vial.dose + max(0, most.spare[from]), bench.step)
      doses[index] = max(vial.dose, min(wanted, min(heaviest, supplied)))
      most.spare[from] -= doses[index] - vial.dose
    }

    unspent[index + 1] = unspent[from] - cost_in(made, index, doses[index], slip)
  }

  doses
}

// How many samples would be over the limit if every dose that's left were weighed a step light.
pub fn count_without_slack(made: Sheet) -> Int {
  var unspent: List<F64> = [allowance(made.request)]
  var count = 0
  for index, vial in made.vials {
    left = unspent[place(vial.source)] - cost_in(made, index, vial.dose, made.request.bench.step)
    unspent.push(left)
    if left < 0.0 and vial.purpose is :sample(_) { count += 1 }
  }

  count
}

// What each source could offer a new route, if vials are filled to `fill`, and doses may slip.
pub type Outlook { wanted: Request, fill: Int, slip: Int, unspent: List<F64>, spare: List<Int> }

// Returns none if there's no limit.
pub fn outlook(made: Sheet, fill: Int, slip: Int) -> Outlook? {
  if made.request.limit is none { return none }

  var unspent: List<F64> = [allowance(made.request)]
  for index, dose in ceiling(made, fill).doses {
    unspent.push(unspent[place(made.vials[index].source)] - cost_in(made, index, dose, slip))
  }

  spare = ceiling(made, made.request.bench.capacity()).spare
  Outlook { wanted: made.request, fill, slip, unspent, spare }
}

// What would be left of the allowance after a route from a source of strength `from`.
pub fn Outlook.left_after(self, source: Source, from: F64, ladder: [F64], target: Target) -> F64 {
  var left = @unspent[place(source)], supply = max(0, @spare[place(source)]), above = from
  if ladder.is_empty() and @wanted.is_near(from, target.strength) { return left }

  bench = @wanted.bench
  for rung in 0..=ladder.size {
    strength = ladder.get(rung) else F64(target.strength)
    fill = if rung < ladder.size { @fill } else { max(@fill, target.amount) }
    dose = round_down(min(to_weight(F64(fill) * strength / above + 0.5), supply), bench.step)
    left -= cost_if_light(bench, dose, @slip)
    supply = to_weight(F64(dose) * above / strength)
    above = strength
  }

  left
}

// What it costs to dilute by `ratio`, in transfers that each dilute by `pace`.
pub fn Outlook.cost_at_pace(self, ratio: F64, pace: F64) -> F64 {
  ratio.ln() / pace.ln() * cost_if_light(@wanted.bench, to_weight(F64(@fill) / pace), @slip)
}

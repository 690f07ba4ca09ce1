// A plain model of the bench, which shares no arithmetic with the planner.
import ./sheet { Sheet, Source }

data Jar { weight: Int, odorant: F64 }

// Pours a sheet one weighing at a time, following the odorant itself, and checks every rule.
pub fn carry_out(made: Sheet) {
  (stock, bench) = (made.request.stock, made.request.bench)
  var jars: List<Jar> = [Jar { weight: stock.weight, odorant: stock.strength * F64(stock.weight) }]
  var shares: List<F64> = []
  for index, vial in made.vials {
    for offset, weight in [vial.dose, vial.solvent] {
      is_planned = 2 * index + offset >= made.done and (offset == 0 or weight > 0)
      if is_planned { expect weight % bench.step == 0 and weight >= bench.minimum }
    }

    edit from = jars[if vial.source is :vial(source) { source + 1 } else { 0 }]
    expect vial.dose <= from.weight
    share = from.odorant / F64(from.weight)
    from.weight -= vial.dose
    from.odorant = share * F64(from.weight)

    filled = Jar { weight: vial.dose + vial.solvent, odorant: share * F64(vial.dose) }
    expect filled.weight <= bench.vial_volume * bench.density
    shares.push(filled.odorant / F64(filled.weight))

    // A spill takes odorant and solvent alike, and no weighing of that vial can follow it.
    if vial.lost > 0 {
      expect vial.lost <= filled.weight and made.done >= 2 * index + min(vial.solvent, 1) + 1
    }

    kept = filled.weight - vial.lost
    jars.push(Jar { weight: kept, odorant: shares[index] * F64(kept) })
  }

  for index, vial in made.vials {
    :sample(id) = vial.purpose else continue
    expect made.vials.count(it => it.purpose == vial.purpose) == 1
    [target] = made.request.targets.filter(it => it.id == id) else panic("it needs just one target")
    expect jars[index + 1].weight >= target.amount
    allowed = target.strength * (F64(made.request.tolerance) / 10_000.0 + 1e-9)
    expect (shares[index] - target.strength).abs() <= allowed
    if made.request.limit is some(limit) {
      expect uncertainty_of(made, index) <= F64(limit) / 1e11 + 1e-13
    }
  }
}

// This is a share: 1 + error ÷ dose, multiplied together for each dose that got solvent, less 1.
pub fn uncertainty_of(made: Sheet, index: Size) -> F64 {
  bench = made.request.bench
  error = bench.stated_error.map(it => F64(it) / 1000.0) else (F64(bench.step) / 2.0)
  var product = 1.0, at = Source.vial(index)
  while at is :vial(above) {
    vial = made.vials[above]
    if vial.solvent > 0 { product *= 1.0 + error / F64(vial.dose) }
    at = vial.source
  }

  product - 1.0
}

// How far a vial's true strength may be from the one that its weights give, as a share of that.
// It's an exact fraction, since a float can't tell a figure that's right on 2.50 % from one that's
// just over.
import big { Integer }
import ./request { Limit, Target, hundred_percent, nanograms_per_microgram }
import ./sheet { Sheet, Source }

// The true strength is at most `high` ÷ `nominal` times the one that the weights give.
pub data Uncertainty { high: Integer, nominal: Integer }

pub fn of(made: Sheet, source: Source) -> Uncertainty {
  :vial(index) = source
    else return Uncertainty { high: Integer.from_int(1), nominal: Integer.from_int(1) }

  vial = made.vials[index]
  if vial.solvent == 0 { of(made, vial.source) } else { once_diluted(made, index) }
}

// What a vial's uncertainty is with solvent in it, whether or not it has any.
pub fn once_diluted(made: Sheet, index: Size) -> Uncertainty {
  vial = made.vials[index]
  inherited = of(made, vial.source)
  dose = vial.dose * nanograms_per_microgram
  Uncertainty {
    high: inherited.high.mul_int(dose + made.request.bench.error()),
    nominal: inherited.nominal.mul_int(dose),
  }
}

pub fn Uncertainty.is_within(self, limit: Limit) -> Bool {
  @high.mul_int(hundred_percent).compare(@nominal.mul_int(hundred_percent + limit)) <= 0
}

pub fn meets_limit(made: Sheet, index: Size) -> Bool {
  limit = made.request.limit else return true
  of(made, :vial(index)).is_within(limit)
}

// In hundredths of a percent, rounded up.
fn Uncertainty.hundredths(self) -> Integer {
  spec scaled = 10_000 * (@high.value() - @nominal.value())
  claim if @nominal.value() > 0 {
    (result.value() - 1) * @nominal.value() < scaled <= result.value() * @nominal.value()
  }

  excess = @high.sub(@nominal).mul_int(10_000)
  excess.div_rounded(@nominal, :ceiling) else panic("a plan has no dose of nothing")
}

// The percentage, such as "3.37".
pub fn Uncertainty.digits(self) -> Text {
  padded = @hundredths().decimal().pad_start(3, fill: '0')
  "{padded[..padded.size - 2]}.{padded[padded.size - 2..]}"
}

pub fn Uncertainty.show(self) -> Text { "±{@digits()} %" }

fn Uncertainty.exceeds(self, other: Uncertainty) -> Bool {
  @high.mul(other.nominal).compare(other.high.mul(@nominal)) > 0
}

// Of samples that tie, this is the first in the row.
pub fn least_certain(made: Sheet) -> (Target, Uncertainty)? {
  var worst: (Target, Uncertainty)? = none
  for target in made.request.targets {
    found = of(made, :vial(made.sample_of(target.id) else continue))
    if worst is some((_, highest)) and not found.exceeds(highest) { continue }
    worst = (target, found)
  }

  worst
}

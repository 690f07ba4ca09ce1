// What the researcher has, and what she wants to make of it.
import ./strengths { Strength }
import ./weights { SomeWeight }

// A longer row would make the page slow to answer a keystroke.
pub const max_targets = 30

pub type Microliters = Int where 1 <= it <= 5_000_000
pub type Density = Int where 500 <= it <= 2000   // This is in milligrams per milliliter.
pub type Tolerance = Int where 10 <= it <= 2000  // This is in hundredths of a percent.

// This is in nanograms, since half a step may be less than a microgram.
pub type BalanceError = Int where 1 <= it <= 1_000_000_000
pub const error_places = 9
pub const nanograms_per_microgram = 1000

// This is in billionths of a percent.
pub type Limit = Int where 1 <= it <= 100_000_000_000
pub const limit_places = 9
pub const hundred_percent = 100_000_000_000

pub data Stock { strength: Strength, weight: SomeWeight }

pub data Bench {
  // The balance shows multiples of `step`, and can be trusted from `minimum` up.
  step: SomeWeight,
  minimum: SomeWeight,
  vial_volume: Microliters,
  density: Density,
  stated_error: BalanceError? = none,
}

// A sample to make. `amount` is what has to be left of it once it has supplied weaker ones.
pub data Target { key id: Int, strength: Strength, amount: SomeWeight }

pub data Request {
  stock: Stock,
  bench: Bench,
  tolerance: Tolerance,
  targets: List<Target>,
  // The most that a sample's uncertainty may be.
  limit: Limit? = none,
}

// The weight that fills a vial.
pub fn Bench.capacity(self) -> SomeWeight { @vial_volume * @density }

pub fn Bench.can_weigh(self, weight: Int) -> Bool { weight % @step == 0 and weight >= @minimum }

// The minimum needn't be a whole number of steps, but a weighing has to be.
pub fn Bench.lightest(self) -> Int {
  claim @can_weigh(result) and result - @step < @minimum

  weights.round_up(@minimum, @step)
}

// How far a weighing may be from its reading, in nanograms.
pub fn Bench.error(self) -> Int {
  claim result > 0

  @stated_error else (@step * nanograms_per_microgram / 2)
}

pub fn Bench.show(self, weight: Int) -> Text { weights.show(weight, step: @step) }

pub fn Request.target(self, id: Int) -> Target? { @targets.first_where(it => it.id == id) }

// A sample names its target by id, so one sample would pass for two targets that shared one.
pub fn Request.has_distinct_ids(self) -> Bool {
  for index, target in @targets {
    if @targets[..index].any(it => it.id == target.id) { return false }
  }

  true
}

// A target's place in the row, counting from 1.
pub fn Request.number_of(self, target: Target) -> Int {
  1 + (@targets.find(target) else panic("the target is from another request"))
}

// The tolerance as a share. The last term lets in a strength that's right on the limit, however its
// float was rounded.
pub fn Request.slack(self) -> F64 { F64(@tolerance) / 10_000.0 + 1e-12 }

pub fn Request.is_near(self, strength: F64, wanted: F64) -> Bool {
  strengths.error(strength, wanted).abs() <= @slack()
}

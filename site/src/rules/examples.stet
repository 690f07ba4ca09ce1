// Requests to start from.
import ./request { Bench, Request, Stock, Target }
import ./strengths { Strength }
import ./weights { SomeWeight, gram, milligram }

const milligram_bench = Bench {
  step: milligram,
  minimum: 20 * milligram,
  vial_volume: 10_000,
  density: 790,
}

pub const threshold_row = Request {
  stock: Stock { strength: 0.1, weight: 500 * milligram },
  bench: milligram_bench,
  tolerance: 100,
  targets: targets([1e-5, 1e-6, 1e-7, 1e-8, 1e-9, 1e-10], 5 * gram),
}

fn targets(wanted: [Strength], amount: SomeWeight) -> List<Target> {
  List.filled_by(wanted.size, index => Target { id: index + 1, strength: wanted[index], amount })
}

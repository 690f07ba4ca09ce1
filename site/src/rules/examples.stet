// Requests to start from.
import ./request { Bench, Request, Stock, Target }
import ./strengths { Strength }
import ./weights { SomeWeight, gram, milligram }

const milligram_bench = Bench {
  step: milligram,
  minimum: 20 * milligram,
  vial_volume: 10_000,
  density: 790,
}

pub const threshold_row = Request {
  stock: Stock { strength: 0.1, weight: 500 * milligram },
  bench: milligram_bench,
  tolerance: 100,
  targets: targets([1e-5, 1e-6, 1e-7, 1e-8, 1e-9, 1e-10], 5 * gram),
}

const halving_row = Request {
  stock: Stock { strength: 1.0, weight: gram },
  bench: milligram_bench,
  tolerance: 100,
  targets: targets(List.filled_by(16, index => Strength(0.04 / 2.0.powi(index))), 4 * gram),
}

const pocket_scale = Request {
  stock: Stock { strength: 0.01, weight: 300 * milligram },
  bench: Bench {
    step: 10 * milligram,
    minimum: 200 * milligram,
    vial_volume: 30_000,
    density: 790,
  },
  tolerance: 200,
  targets: targets([1e-9, 3e-10, 1e-10, 1e-12], 10 * gram),
}

pub table Example | title: Str {
  threshold       | "Six tenfold steps from 10 ppm"
  halving         | "Sixteen twofold steps from 4 %"
  pocket          | "A part per trillion on a pocket scale"
}

pub fn Example.request(self) -> Request {
  match self {
    :threshold => threshold_row
    :halving => halving_row
    :pocket => pocket_scale
  }
}

fn targets(wanted: [Strength], amount: SomeWeight) -> List<Target> {
  List.filled_by(wanted.size, index => Target { id: index + 1, strength: wanted[index], amount })
}

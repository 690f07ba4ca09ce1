// Requests that several files of tests share.
import ./request { Bench, Request, Stock, Target }
import ./strengths { Strength }
import ./weights { SomeWeight, gram, milligram }

pub fn mg(count: Int) -> Int { count * milligram }

// There's 2 g of a 10 % stock, a balance with steps of 1 mg that's good from 20 mg, and vials that
// hold 8 g. The targets' ids count from 1.
pub fn request_for(wanted: [Strength], amount: SomeWeight = 5 * gram) -> Request {
  Request {
    stock: Stock { strength: 0.1, weight: 2 * gram },
    bench: Bench { step: mg(1), minimum: mg(20), vial_volume: 10_000, density: 800 },
    tolerance: 100,
    targets: List.filled_by(wanted.size, i => Target { id: i + 1, strength: wanted[i], amount }),
  }
}

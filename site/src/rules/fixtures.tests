// Requests that several files of tests share.
import ./request { Bench, Request, Stock, Target }
import ./strengths { Strength }
import ./weights { SomeWeight, gram, milligram }

pub fn mg(count: Int) -> Int { count * milligram }

// There's 2 g of a 10 % stock, a balance with steps of 1 mg that's good from 20 mg, and vials that
// hold 8 g. The targets' ids count from 1.
pub fn request_for(wanted: [Strength], amount: SomeWeight = 5 * gram) -> Request {
  Request {
    stock: Stock { strength: 0.1, weight: 2 * gram },
    bench: Bench { step: mg(1), minimum: mg(20), vial_volume: 10_000, density: 800 },
    tolerance: 100,
    targets: List.filled_by(wanted.size, i => Target { id: i + 1, strength: wanted[i], amount }),
  }
}

// The balance is so coarse that a dose of 0.40 g or 0.42 g can be diluted to within the tolerance,
// but one of 0.41 g can't.
pub fn coarse_request() -> Request {
  Request {
    ..request_for([0.0667], amount: mg(500)),
    bench: Bench { step: mg(10), minimum: mg(200), vial_volume: 2000, density: 790 },
    tolerance: 50,
  }
}

type Choice = Int where 0 <= it <= 3
type Digit = Int where 1 <= it <= 9
type Decades = Int where 1 <= it <= 12

data LikelyTarget { digit: Digit, decades: Decades, grams: Digit }

// A generated Request is seldom one that can be met, so this draws from what laboratories have.
pub data LikelyRequest {
  stock_decades: Choice,
  stock_weight: Choice,
  balance: Choice,
  vial: Choice,
  tolerance: Choice,
  targets: List<LikelyTarget>,
}

pub fn LikelyRequest.request(self) -> Request {
  (step, minimum) = [(1000, 20_000), (100, 8250), (5000, 52_000), (10_000, 200_000)][@balance]
  Request {
    stock: Stock {
      strength: F64.from_decimal(1, -@stock_decades),
      weight: mg([2000, 30, 250, 40_000][@stock_weight]),
    },
    bench: Bench { step, minimum, vial_volume: [10_000, 1500, 4000, 30_000][@vial], density: 789 },
    tolerance: [100, 10, 50, 500][@tolerance],
    targets: List.filled_by(@targets.size, index => @targets[index].target(index + 1)),
  }
}

fn LikelyTarget.target(self, id: Int) -> Target {
  Target { id, strength: F64.from_decimal(@digit, -@decades), amount: @grams * gram }
}

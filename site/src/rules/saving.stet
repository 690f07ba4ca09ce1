// What the browser keeps from one visit to the next.
import format { Flat }
import json { Json }
import ./plan
import ./retakes { Progress }
import ./sheet { Sheet }
import ./swaps { Watch }
import ./taken_back { TakenBack }

// The plan and its questions are one value, so that neither is ever saved without the other. The
// sheet's fields are written inline, so a bare Sheet reads as one that has no question.
pub data Saved {
  sheet: Flat<Sheet>,
  interrupted: Sheet? = none,
  taken_back: SavedTakenBack? = none,
}

pub Saved is Json

pub data SavedTakenBack { before: Sheet, end: Size }

pub fn of(watch: Watch) -> Saved {
  Saved {
    sheet: Flat(watch.latest.plan.sheet),
    interrupted: watch.interrupted?.sheet,
    taken_back: watch.latest.taken_back.map(it => SavedTakenBack {
      before: it.before.sheet,
      end: it.end,
    }),
  }
}

// Saved text may have been changed by hand, so every sheet in it has to pass the rules again.
pub fn Saved.restore(self) -> Watch? {
  interrupted = if @interrupted is some(earlier) { some(try plan.approve(earlier)) } else { none }
  taken_back = if @taken_back is some(taken) {
    some(TakenBack { before: try plan.approve(taken.before), end: taken.end })
  } else {
    none
  }

  Watch(Progress(try plan.approve(@sheet.value), taken_back), interrupted)
}

// What the browser keeps from one visit to the next.
import format { Flat }
import json { Json }
import ./plan
import ./sheet { Sheet }
import ./swaps { Watch }

// The plan and its question are one value, so that neither is ever saved without the other. The
// sheet's fields are written inline, so a bare Sheet reads as one that has no question.
pub data Saved { sheet: Flat<Sheet>, interrupted: Sheet? = none }
pub Saved is Json

pub fn of(watch: Watch) -> Saved {
  Saved { sheet: Flat(watch.latest.sheet), interrupted: watch.interrupted?.sheet }
}

// Saved text may have been changed by hand, so every sheet in it has to pass the rules again.
pub fn Saved.restore(self) -> Watch? {
  interrupted = if @interrupted is some(earlier) { some(try plan.approve(earlier)) } else { none }
  Watch(try plan.approve(@sheet.value), interrupted)
}

// Takes in what a finished vial has lost.
import ./plan { Plan }
import ./reworking
import ./routing
import ./sheet { Sheet }
import ./weights { Weight }

// The figure replaces the vial's old one. If the plan can't spare it, the rest is reworked.
pub fn note(current: Plan, index: Size, lost: Weight) -> Plan {
  require index < current.sheet.finished_count()

  made = current.sheet
  draft = made.with_loss(index, lost)
  standing = plan.approve(draft) else return rework_unfinished(draft)
  if lost >= made.vials[index].lost { return standing }

  // A mistyped figure mustn't leave her with a detour that only it called for.
  fresh = rework_unfinished(draft.started())
  was_in_the_way = rework_unfinished(made.started()).sheet.with_loss(index, lost) != fresh.sheet
  if was_in_the_way and not fresh.sheet.drops_a_sample_of(made) { return fresh }
  routing.complete(standing)
}

// If the latest vial was left neat, reworking could give it solvent after all, and so change a
// finished vial's strength. So for this, its solvent counts as read.
fn rework_unfinished(draft: Sheet) -> Plan {
  sealed = reworking.rework(Sheet { ..draft, done: max(draft.done, 2 * draft.finished_count()) })
  plan.approve(Sheet { ..sealed.sheet, done: draft.done })
    else panic("a neat vial needs no reading")
}

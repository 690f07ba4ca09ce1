// The page's state, which is one Plan. A change that can be refused returns the reason, or none if
// it was made.
import json
import storage
import extra/undo { History }
import ./rules/examples
import ./rules/losses
import ./rules/plan { Plan }
import ./rules/readings { Unweighable }
import ./rules/request { Request, Target, max_targets }
import ./rules/reworking { Conflict }
import ./rules/rows
import ./rules/settings { Setting }
import ./rules/sheet { Sheet }
import ./rules/shortfalls
import ./rules/swaps { Watch }
import ./rules/weights
import ./wording

const first_sheet = reworking.start(examples.threshold_row).sheet

var history = History<Plan>.new(max_steps: 200)

live saved = storage.slot(
  "plan",
  first_sheet,
  from_text: read_saved,
  area: :unsent,
  on.outside_change: follow_other_tab(),
)

live current = plan.approve(@saved.value) else panic("only an approved sheet is saved or read")
var watch = Watch(@current)

// No plan reaches the page unwatched.
tested claim @watch.latest == @current

pub live sheet = @current.sheet
pub live missing = shortfalls.explain(@current)
pub live interrupted = @watch.interrupted?.sheet
pub live can_add_target = @sheet.request.targets.size < max_targets
pub live is_save_unreadable = @saved.is_unreadable
pub live can_undo = @history.can_undo()
pub live can_redo = @history.can_redo()

// Saved text may have been changed by hand, so it has to pass the rules again.
fn read_saved(text: Str) -> Sheet? { plan.approve(try json.try_decode<Sheet>(text))?.sheet }

// Undo mustn't erase what was done in another tab.
fn follow_other_tab() {
  @history.clear()
  @watch.follow(@current)
}

fn save(next: Plan) {
  @watch.follow(next)
  @saved.set(next.sheet)
}

fn adopt(next: Plan) {
  if next == @current { return }
  @history.record(@current)
  save(next)
}

pub fn undo() {
  var restored = copy @current
  if @history.undo(edit restored) { save(restored) }
}

pub fn redo() {
  var restored = copy @current
  if @history.redo(edit restored) { save(restored) }
}

// Answers whether she had poured the weighing that a change interrupted.
pub fn answer(had_poured: Bool) {
  earlier = @watch.interrupted else return
  if had_poured { adopt(earlier) } else { @watch.dismiss() }
}

// Begins again with empty vials.
pub fn start(wanted: Request) { adopt(reworking.start(wanted)) }

// What a change to the current plan would do.
pub type Trial = accepted(Plan) | refused(Text)

pub fn carry_out(trial: Trial) -> Text? {
  match trial {
    :accepted(next) => adopt(next)
    :refused(reason) => return reason
  }

  none
}

// Works out what a typed setting would do, without doing it.
pub fn try_setting(setting: Setting, text: Str) -> Trial {
  wanted = settings.with_text(@sheet.request, setting, text)
  try_request(wanted else return :refused(settings.advice(setting)))
}

fn try_request(wanted: Request) -> Trial {
  if wanted == @sheet.request { return :accepted(@current) }
  changed = reworking.change_request(@current, wanted) catch found {
    return :refused(wording.conflict(@sheet, found))
  }

  :accepted(changed)
}

pub fn set_targets(targets: [Target]) {
  if carry_out(try_request(Request { ..@sheet.request, targets })) is not none {
    panic("a target can't conflict with a reading")
  }
}

pub fn add_target() {
  if @can_add_target {
    set_targets(@sheet.request.targets + [rows.next_target(@sheet)])
  }
}

pub fn replace_target(target: Target) {
  set_targets(@sheet.request.targets.map(it => if it.id == target.id { target } else { it }))
}

pub fn remove_target(id: Int) {
  set_targets(@sheet.request.targets.filter(it => it.id != id))
}

// Works out what a typed reading would do, without doing it.
pub fn try_reading(position: Size, text: Str) -> Trial {
  reading = weights.parse(text) else return :refused("Type the balance's reading, in grams.")
  reworked = readings.record(@current, position, reading) catch failure {
    return :refused(match failure {
      Unweighable(reason) => wording.unweighable(reason, @sheet.request.bench)
      Conflict(found) => wording.conflict(@sheet, found)
    })
  }

  :accepted(reworked)
}

// Works out what a typed loss would do, without doing it.
pub fn try_loss(index: Size, text: Str) -> Trial {
  lost = weights.parse_from_zero(if text.is_blank() { "0" } else { text })
    else return :refused(wording.loss_advice)
  reworked = losses.note(@current, index, lost) catch _ {
    return :refused(wording.excessive_loss(@sheet, index))
  }

  :accepted(reworked)
}

// Records the next weighing.
pub fn record(position: Size, text: Str) -> Text? {
  // A press could arrive before the question has been drawn in its button's place.
  if @interrupted is not none {
    return "First say whether you had poured the earlier weighing."
  }

  carry_out(try_reading(position, text))
}

pub fn take_back() { adopt(readings.take_back(@current)) }

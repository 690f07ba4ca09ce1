// The page's state. `saved` leads: every tab shares it, and the plan on the page is read from it.
// Each tab also has three vars of its own, which follow it:
//
// - `watch` has the question that this tab is asking.
// - `history` has the steps for Undo and Redo.
// - `before_latest_change` is only for putting a loss back.
//
// A change that can be refused returns the reason, or none if it was made.
import json
import storage
import extra/undo { History }
import ./rules/conflicts { Conflict }
import ./rules/examples
import ./rules/losses
import ./rules/plan { Plan }
import ./rules/readings { Unweighable }
import ./rules/request { Request, Target, max_targets }
import ./rules/retakes { Progress }
import ./rules/reworking
import ./rules/rows
import ./rules/saving { Saved }
import ./rules/settings { Setting }
import ./rules/shortfalls
import ./rules/swaps { Watch }
import ./rules/weights
import ./wording

const first_plan = reworking.start(examples.threshold_row)

live saved = storage.slot(
  "plan",
  saving.of(Watch(Progress(first_plan), none)),
  from_text: read_saved,
  area: :unsent,
  on.outside_change: follow_other_tab(),
)

live saved_watch = @saved.value.restore() else panic("only approved sheets are saved or read")
live current = @saved_watch.latest
live plan = @current.plan

// Each tab has its own, since an answer in one doesn't say what was poured by the other's orders.
var watch = copy @saved_watch

// No plan reaches the page unwatched.
tested claim @watch.latest == @current

var history = History<Progress>.new(max_steps: 200)

// Unlike the latest step in `history`, this also follows an Undo or a change in another tab.
var before_latest_change: Plan? = none

pub live sheet = @plan.sheet
pub live missing = shortfalls.explain(@plan)
pub live taken_back = @current.taken_back
pub live question = @watch.question()
pub live can_add_target = @sheet.request.targets.size < max_targets
pub live is_save_unreadable = @saved.is_unreadable
pub live can_undo = @history.can_undo()
pub live can_redo = @history.can_redo()

fn read_saved(text: Str) -> Saved? {
  found = try json.try_decode<Saved>(text)
  if found.restore() is none { none } else { found }
}

fn follow_other_tab() {
  // Undo mustn't erase what was done in another tab.
  if @current != @watch.latest { @history.clear() }
  follow(@current)

  // This tab may not have seen the swap, as when it hears of a reading and a change at once. So
  // unless it has a question of its own, it takes up the one that was saved.
  if @watch.interrupted is none { @watch = @saved_watch }
}

fn follow(next: Progress) {
  if next.plan != @watch.latest.plan { @before_latest_change = @watch.latest.plan }
  @watch.follow(next)
}

// Every new plan of this tab's goes through here.
fn save(next: Progress) {
  follow(next)
  @saved.set(saving.of(@watch))
}

// Makes a change that can be undone.
fn adopt(next: Progress) {
  if next == @current { return }
  @history.record(@current)
  save(next)
}

pub fn undo() {
  var step = copy @current
  if @history.undo(edit step) { save(step) }
}

pub fn redo() {
  var step = copy @current
  if @history.redo(edit step) { save(step) }
}

// Answers whether she had poured the weighing in question.
pub fn answer(had_poured: Bool) {
  asked = @question else return
  if had_poured { return adopt(Progress(asked.earlier, @current.taken_back)) }
  @watch.dismiss()
  @saved.set(saving.of(@watch))
}

// Begins again with empty vials.
pub fn start(wanted: Request) { adopt(Progress(reworking.start(wanted))) }

// What a change to the current plan would do.
pub type Trial = accepted(Progress) | refused(Text)

pub fn carry_out(trial: Trial) -> Text? {
  match trial {
    :accepted(next) => adopt(next)
    :refused(reason) => return reason
  }

  none
}

// Works out what a typed setting would do, without doing it.
pub fn try_setting(setting: Setting, text: Str) -> Trial {
  wanted = settings.with_text(@sheet.request, setting, text)
  try_request(wanted else return :refused(settings.advice(setting)))
}

fn try_request(wanted: Request) -> Trial {
  if wanted == @sheet.request { return :accepted(@current) }
  changed = reworking.change_request(@plan, wanted) catch found {
    return :refused(wording.conflict(@sheet, found))
  }

  :accepted(@current.changed_to(changed))
}

pub fn set_targets(targets: [Target]) {
  if carry_out(try_request(Request { ..@sheet.request, targets })) is not none {
    panic("a target can't conflict with a reading")
  }
}

pub fn add_target() {
  if @can_add_target {
    set_targets(@sheet.request.targets + [rows.next_target(@sheet)])
  }
}

pub fn replace_target(target: Target) {
  set_targets(@sheet.request.targets.map(it => if it.id == target.id { target } else { it }))
}

pub fn remove_target(id: Int) {
  set_targets(@sheet.request.targets.filter(it => it.id != id))
}

// Works out what a typed reading would do, without doing it.
pub fn try_reading(position: Size, text: Str) -> Trial {
  reading = weights.parse(text) else return :refused("Type the balance's reading, in grams.")
  reworked = @current.record(position, reading) catch failure {
    return :refused(match failure {
      Unweighable(reason) => wording.unweighable(reason, @sheet.request.bench)
      Conflict(found) => wording.conflict(@sheet, found)
    })
  }

  :accepted(reworked)
}

// Works out what a typed loss would do, without doing it.
pub fn try_loss(index: Size, text: Str) -> Trial {
  lost = weights.parse_from_zero(if text.is_blank() { "0" } else { text })
    else return :refused(wording.loss_advice)
  reworked = losses.enter(@plan, @before_latest_change, index, lost) catch _ {
    return :refused(wording.excessive_loss(@sheet, index))
  }

  :accepted(@current.changed_to(reworked))
}

// Records the next weighing.
pub fn record(position: Size, text: Str) -> Text? {
  // A press could arrive before the question has been drawn in its button's place.
  if @question is not none {
    return "First say whether you had poured the earlier weighing."
  }

  carry_out(try_reading(position, text))
}

pub fn take_back() { adopt(@current.take_back()) }

// The page's state, which is one Plan. A change that can be refused returns the reason, or none if
// it was made.
import ./rules/examples
import ./rules/plan { Plan }
import ./rules/readings { Unweighable }
import ./rules/request { Request, Target, max_targets }
import ./rules/reworking { Conflict }
import ./rules/rows
import ./rules/settings { Setting }
import ./rules/shortfalls
import ./rules/weights
import ./wording

var current = reworking.start(examples.threshold_row)

pub live sheet = @current.sheet
pub live missing = shortfalls.explain(@current)
pub live can_add_target = @sheet.request.targets.size < max_targets

pub fn change_setting(setting: Setting, text: Str) -> Text? {
  change_request(
    settings.with_text(@sheet.request, setting, text) else return settings.advice(setting)
  )
}

fn change_request(wanted: Request) -> Text? {
  if wanted == @sheet.request { return none }
  @current = reworking.change_request(@current, wanted) catch found {
    return wording.conflict(found)
  }

  none
}

pub fn set_targets(targets: [Target]) {
  if change_request(Request { ..@sheet.request, targets }) is not none {
    panic("a target can't conflict with a reading")
  }
}

pub fn add_target() {
  if @can_add_target {
    set_targets(@sheet.request.targets + [rows.next_target(@sheet)])
  }
}

pub fn replace_target(target: Target) {
  set_targets(@sheet.request.targets.map(it => if it.id == target.id { target } else { it }))
}

pub fn remove_target(id: Int) {
  set_targets(@sheet.request.targets.filter(it => it.id != id))
}

pub type Trial = accepted(Plan) | refused(Text)

// Works out what a typed reading would do, without doing it.
pub fn try_reading(position: Size, text: Str) -> Trial {
  reading = weights.parse(text) else return :refused("Type the balance's reading, in grams.")
  reworked = readings.record(@current, position, reading) catch failure {
    return :refused(match failure {
      Unweighable(reason) => wording.unweighable(reason, @sheet.request.bench)
      Conflict(found) => wording.conflict(found)
    })
  }

  :accepted(reworked)
}

pub fn record(position: Size, text: Str) -> Text? {
  match try_reading(position, text) {
    :accepted(reworked) => @current = reworked
    :refused(reason) => return reason
  }

  none
}

pub fn take_back() { @current = readings.take_back(@current) }

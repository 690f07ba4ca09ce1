// The page's state, which is one Plan. A change that can be refused returns the reason, or none if
// it was made.
import ./rules/examples
import ./rules/request { Request, Target, max_targets }
import ./rules/reworking
import ./rules/rows
import ./rules/settings { Setting }
import ./wording

var current = reworking.start(examples.threshold_row)

pub live sheet = @current.sheet
pub live can_add_target = @sheet.request.targets.size < max_targets

pub fn change_setting(setting: Setting, text: Str) -> Text? {
  change_request(
    settings.with_text(@sheet.request, setting, text) else return settings.advice(setting)
  )
}

fn change_request(wanted: Request) -> Text? {
  if wanted == @sheet.request { return none }
  @current = reworking.change_request(@current, wanted) catch found {
    return wording.conflict(found)
  }

  none
}

pub fn set_targets(targets: [Target]) {
  if change_request(Request { ..@sheet.request, targets }) is not none {
    panic("a target can't conflict with a reading")
  }
}

pub fn add_target() {
  if @can_add_target {
    set_targets(@sheet.request.targets + [rows.next_target(@sheet)])
  }
}

pub fn remove_target(id: Int) {
  set_targets(@sheet.request.targets.filter(it => it.id != id))
}

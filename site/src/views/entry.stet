// A field that hands over its text on Enter, or when it's left. Text that's refused stays to be
// mended, until Enter gets it accepted or Escape brings back the value that's in use.
import page
import ../rules/numbers
import ../session { Trial }

// A field that may be left empty says what that means in `when_empty`.
pub view Entry(
  label: Str,
  in_use: Str,
  unit: Str,
  attempt: fn(Str) -> Trial,
  when_empty: Str? = none,
) {
  var typed: Text? = none
  var was_refused = false
  var problem_id = page.uuid()

  // It's tried again as the plan changes, since the cause of the refusal may go.
  live problem: Text? = if @was_refused
      and @typed is some(text)
      and attempt(text) is :refused(reason) {
    reason
  } else {
    none
  }

  fn commit() {
    @was_refused = session.carry_out(attempt(@typed else return)) is not none
    if not @was_refused { @typed = none }
  }

  fn revert() {
    @typed = none
    @was_refused = false
  }

  task follow_value {
    restart on unpadded(in_use)

    revert()
  }

  // A message that came at once would move the button that she left the field to press.
  action hold_message() {
    restart if running

    await sleep(400ms)
  }

  <span class="input">
    <input
      aria-label={label}
      aria-invalid={@problem is not none}
      aria-describedby="problem-{@problem_id}"
      inputmode={if unit.is_empty() { "text" } else { "decimal" }}
      autocomplete="off"
      autocapitalize="off"
      placeholder={when_empty}
      value={@typed else in_use}
      on.input={
        @typed = value
        @was_refused = false
      }
      on.keydown.enter={commit()}
      on.keydown.escape={revert()}
      on.blur={
        if @was_refused { return }
        commit()
        if @was_refused { hold_message() }
      }
    />
    if not unit.is_empty() { <span aria-hidden="true">{unit}</span> }
  </span>
  if @was_refused and not hold_message.running {
    sentence = @problem else "Press Enter to use this."
    value_in_use = if in_use.is_empty() and when_empty is some(meaning) {
      meaning
    } else {
      "{in_use} {unit}"
    }
    <small id="problem-{@problem_id}" class="problem" role="alert">
      "{sentence} The plan still uses {value_in_use.trim()}."
    </small>
  }
}

// A weight is written with more zeros for a finer balance, but it's still the same weight.
fn unpadded(shown: Str) -> Text {
  numbers.parse(shown).map(it => numbers.show_scaled(it.digits, it.places)) else shown
}

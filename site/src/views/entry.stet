// A field that hands over its text on Enter, or when it's left. If its owner then sets `problem`,
// the text stays to be mended, and Escape brings back the value that's in use.
import page

pub view Entry(label: Str, in_use: Str, unit: Str, edit problem: Text?, on.commit: Text) {
  var typed: Text? = none
  var problem_id = page.uuid()

  fn commit() {
    on.commit(@typed else return)
    if @problem is none { @typed = none }
  }

  fn revert() {
    @typed = none
    @problem = none
  }

  task follow_value {
    restart on in_use

    revert()
  }

  // A message that came at once would move the button that she left the field to press.
  action hold_message() {
    restart if running

    await sleep(400ms)
  }

  <span class="input">
    <input
      aria-label={label}
      aria-invalid={@problem is not none}
      aria-describedby="problem-{@problem_id}"
      inputmode={if unit.is_empty() { "text" } else { "decimal" }}
      autocomplete="off"
      autocapitalize="off"
      value={@typed else in_use}
      on.input={
        @typed = value
        @problem = none
      }
      on.keydown.enter={commit()}
      on.keydown.escape={revert()}
      on.blur={
        if @problem is not none { return }
        commit()
        if @problem is not none { hold_message() }
      }
    />
    if not unit.is_empty() { <span aria-hidden="true">{unit}</span> }
  </span>
  if @problem is some(sentence) and not hold_message.running {
    value_in_use = "{in_use} {unit}"
    <small id="problem-{@problem_id}" class="problem" role="alert">
      "{sentence} The plan still uses {value_in_use.trim()}."
    </small>
  }
}

// A field that hands over its text on Enter, or when it's left. If its owner then sets `problem`,
// the text stays to be mended, and Escape brings back the value that's in use.
import page

pub view Entry(label: Str, in_use: Str, unit: Str, edit problem: Text?, on.commit: Text) {
  var typed = ""
  var problem_id = page.uuid()

  task forget_old_problem {
    restart on in_use

    @problem = none
  }

  <span class="input">
    <input
      aria-label={label}
      aria-invalid={@problem is not none}
      aria-describedby="problem-{@problem_id}"
      inputmode={if unit.is_empty() { "text" } else { "decimal" }}
      autocomplete="off"
      autocapitalize="off"
      value={if @problem is none { in_use } else { @typed }}
      on.change={
        @typed = value
        on.commit(value)
      }
      on.keydown.escape={@problem = none}
    />
    if not unit.is_empty() { <span aria-hidden="true">{unit}</span> }
  </span>
  if @problem is some(sentence) {
    value_in_use = "{in_use} {unit}"
    <small id="problem-{@problem_id}" class="problem" role="alert">
      "{sentence} The plan still uses {value_in_use.trim()}."
    </small>
  }
}

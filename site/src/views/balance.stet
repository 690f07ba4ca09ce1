// The next weighing, and the field for what the balance really showed.
import icons { Icon }
import ../rules/leeway
import ../rules/names
import ../rules/readings { Effect }
import ../rules/sheet { Sheet, is_dose, vial_at }
import ../rules/weights
import ../session
import ../wording

const plan_has_changed =
  "The plan has just changed, so nothing was recorded. Check the weight again."

pub view Balance(made: Sheet) {
  weighings = made.weighings()
  done_count = weighings.count(it => it < made.done)

  <section class="panel balance screen-only" aria-label="At the balance" tabindex="-1">
    <header class="row">
      <h2>"At the balance"</h2>
      if not weighings.is_empty() {
        <progress aria-label="Weighings done" max={weighings.size} value={done_count}></progress>
        <span class="hint count">"{done_count} of {weighings.size} weighed"</span>
      }
      <button
        class="ghost small end"
        disabled={done_count == 0}
        on.click={if event.click_count < 2 { session.take_back() }}
      >
        <Icon name={icons.step_back}/>
        "Take back a reading"
      </button>
    </header>
    if session.question is some(asked) {
      <Question
        weighing={wording.instruction(asked.earlier.sheet, asked.position)}
        is_taken_back={asked.is_taken_back}
      />
    } else if made.next_weighing() is some(position) {
      <Weighing made={made} position={position}/>
    } else if weighings.is_empty() {
      <p class="muted">"There's nothing to weigh until the plan has a sample."</p>
    } else if made.missing().is_empty() {
      <p class="alert success">"Every sample is made. Cap the last vial, and mix it well."</p>
    } else {
      <p class="alert warning">"There's nothing more to weigh, but not every sample is made."</p>
    }
  </section>
}

view Question(weighing: Str, is_taken_back: Bool) {
  // The second half of a double click may land here, on a button that she hasn't seen.
  fn answer(had_poured: Bool, click_count: Int) {
    if click_count < 2 { session.answer(had_poured) }
  }

  <div class="alert warning asking" role="alert">
    <p class="question">"Had you already poured {weighing}?"</p>
    <p>
      if is_taken_back {
        "You took that reading back, and the plan no longer asks for it. If you had poured it, the plan goes back to before you took any back, and you can correct a reading in the worksheet."
      } else {
        "Your change has altered what goes into which vial next. If you had poured it, the plan goes back to how it was, so that you can record it and make your change afterward."
      }
    </p>
    <div class="row">
      <button on.click={answer(true, event.click_count)}>"I had poured it"</button>
      <button on.click={answer(false, event.click_count)}>"I hadn't poured it"</button>
    </div>
  </div>
}

view Weighing(made: Sheet, position: Size) {
  bench = made.request.bench
  planned = weights.digits(made.weight_at(position), step: bench.step)
  room = leeway.around(made, position, taken_back: session.taken_back)

  <div class="weighing">
    <div class="readout">
      <p class="digits">{planned}<small>" g"</small></p>
      <p class="leeway">
        if room.lightest == room.heaviest {
          "no leeway"
        } else {
          "leeway {bench.show(room.lightest)} to {bench.show(room.heaviest)}"
          if room.is_cut_short { ", maybe wider" }
        }
      </p>
    </div>
    <div class="orders">
      <p class="instruction" aria-live="polite">"Weigh {wording.instruction(made, position)}."</p>
      <p class="hint">{preparation(made, position)}</p>
      <ReadingForm made={made} position={position} planned={planned}/>
    </div>
  </div>
}

fn preparation(made: Sheet, position: Size) -> Text {
  if not is_dose(position) {
    return "Tare again first, so that the balance shows only the solvent."
  }

  fresh = "a clean vial {names.letter(vial_at(position))}, and tare it."
  match made.vials[vial_at(position)].source {
    :stock => "First label {fresh}"
    :vial(source) => "First mix vial {names.letter(source)} well. Label {fresh}"
  }
}

view ReadingForm(made: Sheet, position: Size, planned: Str) {
  var typed = ""
  var problem: Text? = none
  var pressed_for = ""
  var effect_at_press: Effect? = none

  live trial = session.try_reading(position, @typed)
  live effect: Effect = if @trial is :accepted(reworked) {
    readings.effect(made, reworked.plan.sheet)
  } else {
    :keeps_tree
  }

  // What was typed for one weighing mustn't be recorded for another.
  task start_afresh {
    restart on position, wording.ingredient(made, position)

    @typed = ""
    @problem = none
  }

  // What was wrong with a reading may not be once the plan has changed.
  task drop_problem {
    restart on made

    @problem = none
  }

  fn record(text: Str) {
    @problem = session.record(position, text)
    if @problem is none { @typed = "" }
  }

  // Pressing the button leaves a field, which may change the plan before the click comes.
  fn record_as_planned(is_by_pointer: Bool) {
    if is_by_pointer and @pressed_for != wording.instruction(made, position) {
      @problem = plan_has_changed
    } else {
      record(planned)
    }
  }

  // In the same way, the click may come with a warning that she hasn't seen.
  fn record_typed() {
    seen = @effect_at_press else @effect
    @effect_at_press = none
    if seen == @effect { record(@typed) } else { @problem = plan_has_changed }
  }

  <form on.submit={record_typed()}>
    <span class="input">
      <input
        aria-label="Actual weight"
        aria-invalid={@problem is not none}
        placeholder="Actual weight"
        inputmode="decimal"
        autocomplete="off"
        value={edit @typed}
        on.input={
          @problem = none
          @effect_at_press = none
        }
      />
      <span aria-hidden="true">"g"</span>
    </span>
    <button class="primary" on.pointerdown={@effect_at_press = @effect}>"Record"</button>
    <button
      type="button"
      on.pointerdown={@pressed_for = wording.instruction(made, position)}
      // A double click mustn't tick off the next weighing too.
      on.click={if event.click_count < 2 { record_as_planned(event.click_count == 1) }}
    >
      "Exactly as planned"
    </button>
  </form>
  <div class="outcome" role="status">
    if @problem is some(sentence) { <p class="problem">{sentence}</p> }
    if @trial is :accepted(reworked) {
      <p class="forecast" class.warning={@effect != :keeps_tree}>
        if @effect != :keeps_tree
            and readings.breaks_limit(made, position, reworked.plan.sheet.weight_at(position)) {
          "{wording.limit_warning(made.request)} "
        }
        {wording.forecast(@effect, reworked.plan.sheet)}
      </p>
    } else if @problem is none {
      <p class="hint">"Type what the balance shows, and the steps that follow are reworked."</p>
    }
  </div>
}

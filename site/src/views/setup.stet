// The fields for the stock, the bench and the samples.
import icons { Icon }
import ../rules/request { Target, max_targets }
import ../rules/settings { Setting }
import ../rules/weights
import ../session
import ./entry { Entry }
import ./series { SeriesDialog }

pub view Setup() {
  <aside class="setup screen-only" aria-label="Setup">
    <Equipment/>
    <Samples/>
  </aside>
}

view Equipment() {
  capacity = session.sheet.request.bench.capacity()

  <section class="panel">
    <h2>"What you have"</h2>
    <div class="pairs">
      <LabeledField label="Stock strength" setting={:stock_strength}/>
      <LabeledField label="Stock on hand" setting={:stock_weight}/>
      <LabeledField label="Balance step" setting={:step}/>
      <LabeledField label="Reliable minimum" setting={:minimum}/>
      <LabeledField label="Vial size" setting={:vial_volume}/>
      <LabeledField label="Density" setting={:density}/>
      <LabeledField label="Balance error" setting={:balance_error}/>
    </div>
    <p class="hint">
      <span>"A vial holds {weights.show(capacity)}."</span>
      " Give the density of the stock or the solvent, whichever is lighter. Ethanol is 0.79, and DPG is 1.02."
    </p>
  </section>
}

view Samples() {
  var is_filling = false

  targets = session.sheet.request.targets

  <section class="panel">
    <h2>"The samples you want"</h2>
    <div class="targets" tabindex="-1">
      if not targets.is_empty() {
        <div class="target headings" aria-hidden="true">
          <span></span>
          <span>"Strength"</span>
          <span>"Amount to keep"</span>
        </div>
      }
      for index, target in targets { <TargetRow number={index + 1} target={target}/> }
    </div>
    <div class="row">
      <button disabled={not session.can_add_target} on.click={session.add_target()}>
        <Icon name={icons.plus}/>
        "Add a sample"
      </button>
      <button on.click={@is_filling = true}>"Fill in a series"</button>
    </div>
    if @is_filling {
      <SeriesDialog made={session.sheet} on.close={@is_filling = false}/>
    }
    <p class="hint">
      if not session.can_add_target { "A row can have up to {max_targets} samples. " }
      "Strengths are by weight, in %, ppm, ppb or ppt."
    </p>
    <LabeledField label="Tolerance on strength" setting={:tolerance}/>
    <LabeledField label="Uncertainty limit" setting={:limit}/>
  </section>
}

view TargetRow(number: Int, target: Target) {
  <div class="target">
    <span class="ordinal">"{number}"</span>
    <Field label="Strength of sample {number}" setting={:target_strength(target.id)}/>
    <Field label="Amount of sample {number}" setting={:target_amount(target.id)}/>
    <button
      class="ghost icon"
      aria-label="Remove sample {number}"
      on.click={session.remove_target(target.id)}
    >
      <Icon name={icons.x}/>
    </button>
  </div>
}

view LabeledField(label: Str, setting: Setting) {
  <label>{label}<Field label={label} setting={setting}/></label>
}

view Field(label: Str, setting: Setting) {
  <Entry
    label={label}
    in_use={settings.text_of(session.sheet.request, setting)}
    unit={settings.unit(setting)}
    when_empty={settings.when_empty(setting)}
    attempt={text => session.try_setting(setting, text)}
  />
}

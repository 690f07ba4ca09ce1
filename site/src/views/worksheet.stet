// A table of every vial in the order that they're made, where a reading can be corrected, and a
// loss noted.
import fields
import extra/data_table
import ../rules/names
import ../rules/sheet { Sheet, dose_position, solvent_position, vial_at }
import ../rules/strengths
import ../rules/uncertainties
import ../rules/weights
import ../session
import ../wording
import ./entry { Entry }

// The rows are cards in a panel of up to 768 px, so these least widths add up to no more than that.
table Heading | label: Str        | is_numeric: Bool | width: data_table.Width {
  vial        | "Vial"            | false            | 124
  source      | "Drawn from"      | false            | 92
  dose        | "Dose"            | true             | 104
  solvent     | "Solvent"         | true             | 104
  strength    | "Strength"        | true             | 112
  lost        | "Lost"            | true             | 120
  left        | "Left at the end" | true             | 112
}

data Line { index: Size }
pub Line is fields.Fields

pub view Worksheet(made: Sheet) {
  live columns = Heading.all.map(it => {
    data_table.column(it.name, it.label, width: it.width, numeric: it.is_numeric, has_data: false)
  })

  live lines = List.filled_by(made.vials.size, index => Line { index })
  live table = data_table.table(@lines, line => "{line.index}", @columns, is_paged: false)

  <data_table.Table
    table={@table}
    label="Worksheet"
    class="in-pane worksheet"
    empty="No vials are planned."
  >
    view cell(line, field) {
      if Heading.from_name(field) is some(heading) {
        <Cell made={made} index={line.index} heading={heading}/>
      }
    }
  </data_table.Table>
}

view Cell(made: Sheet, index: Size, heading: Heading) {
  vial = made.vials.get(index) else return
  target = made.target_of(index)
  strength = made.strength(:vial(index))

  <div class="cell cell-{heading.name}">
    match heading {
      :vial => {
        <strong>{names.letter(index)}</strong>
        " {wording.purpose(made, index)}"
      }
      :source => "{names.of_source(vial.source)}"
      :dose => <WeightCell made={made} position={dose_position(index)} heading={heading}/>
      :solvent => <WeightCell made={made} position={solvent_position(index)} heading={heading}/>
      :strength => {
        <span class="strength">"{strengths.show(strength)}"</span>
        " "
        <span class="uncertainty">{uncertainties.of(made, :vial(index)).show()}</span>
        if target is some(wanted) {
          " " <small>{strengths.show_error(strength, wanted.strength)}</small>
        }
      }
      :lost => <LossCell made={made} index={index}/>
      :left => "{made.request.bench.show(made.left(:vial(index)))}"
    }
  </div>
}

view WeightCell(made: Sheet, position: Size, heading: Heading) {
  weight = made.weight_at(position)
  bench = made.request.bench

  if weight == 0 {
    "none"
  } else if position >= made.done {
    "{bench.show(weight)}"
  } else {
    <Entry
      label="{heading.label} in vial {names.letter(vial_at(position))}"
      in_use={weights.digits(weight, step: bench.step)}
      unit="g"
      attempt={text => session.try_reading(position, text)}
    />
  }
}

view LossCell(made: Sheet, index: Size) {
  if index < made.finished_count() {
    <Entry
      label="Lost from vial {names.letter(index)}"
      in_use={wording.loss(made, index)}
      unit="g"
      when_empty="no loss"
      attempt={text => session.try_loss(index, text)}
    />
  }
}

pub view Totals(made: Sheet) {
  bench = made.request.bench
  samples = made.vials.count(it => it.purpose is :sample(_))

  <p class="hint totals">
    "{samples.with_noun("sample", "samples")} from {made.vials.size.with_noun("vial", "vials")}, "
    "{bench.show(made.given(:stock))} of stock "
    "and {bench.show(made.vials.sum(it => Int(it.solvent)))} of solvent"
  </p>
  if uncertainties.least_certain(made) is some((target, uncertainty)) {
    <p class="hint least-certain">
      "The least certain is sample {wording.sample_name(made.request, target)}, at {uncertainty.show()}."
    </p>
  }
}

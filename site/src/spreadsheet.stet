// The worksheet as CSV, for a lab notebook.
import csv
import ./rules/names
import ./rules/sheet { Sheet }
import ./rules/strengths
import ./rules/uncertainties
import ./rules/weights
import ./wording

pub table Format | label: Str     | file_name: Str     | separator: csv.Separator | decimal_mark: Str {
  plain          | "CSV"          | "dilutions.csv"    | ','                      | "."
  french         | "CSV (French)" | "dilutions-fr.csv" | ';'                      | ","
}

pub fn write(made: Sheet, format: Format) -> Text {
  // A writer for people would quote every row that has a decimal comma. No cell holds text that she
  // typed, so none can run as a formula.
  var out = csv.Writer.for_programs(format.separator)
  out.write_row([
    "Vial", "Purpose", "Drawn from", "Dose (g)", "Solvent (g)", "Weighed", "Target (ppm)",
    "Strength (ppm)", "Left (g)", "Uncertainty (%)", "Lost (g)",
  ])
  for index in 0..made.vials.size {
    // Only the numbers have points in them.
    out.write_row(row_for(made, index).map(it => it.replace(".", format.decimal_mark)))
  }

  out.take_text()
}

fn row_for(made: Sheet, index: Size) -> List<Text> {
  vial = made.vials[index]
  step = made.request.bench.step
  [
    names.letter(index),
    wording.purpose(made, index),
    names.of_source(vial.source),
    weights.digits(vial.dose, step: step),
    weights.digits(vial.solvent, step: step),
    progress(made, index),
    made.target_of(index).map(it => in_ppm(it.strength)) else "",
    in_ppm(made.strength(:vial(index))),
    weights.digits(made.left(:vial(index)), step: step),
    uncertainties.of(made, :vial(index)).digits(),
    wording.loss(made, index),
  ]
}

fn progress(made: Sheet, index: Size) -> Text {
  if index < made.finished_count() { return "yes" }
  if index < made.started_count() { "dose only" } else { "no" }
}

// A column has one unit, so that it can be plotted.
fn in_ppm(strength: F64) -> Text {
  strengths.rounded(strength * 1e6, figures: 5).without_exponent()
}

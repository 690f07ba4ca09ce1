// What the page calls things.
import ./sheet { Purpose, Source }

// Vials are lettered as a spreadsheet's columns are, in the order that they're made.
pub fn letter(index: Size) -> Text {
  last = "{Char(u8(index % 26) + 'A')}"
  if index < 26 { last } else { letter(index / 26 - 1) + last }
}

pub fn of_source(source: Source) -> Text {
  :vial(index) = source else return "stock"
  "vial {letter(index)}"
}

pub table of_purpose(purpose: Purpose) -> Str {
  :sample(_)       => "Sample"
  :intermediate(_) => "Intermediate"
  :spare(_)        => "Spare"
}

expect [0, 25, 26, 27, 52].map(it => letter(it)) == ["A", "Z", "AA", "AB", "BA"]

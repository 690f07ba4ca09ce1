// Places a sheet's vials in a drawing. Each has a row below its source, and stands further to the
// right the weaker it is, on a logarithmic scale that runs from 0 to 1.
import ./sheet { Sheet, Source }

// `rise` is how many rows up the source is.
pub data Branch { from_x: F64, rise: Int }
pub data Node { source: Source, x: F64, branch: Branch? }

// A tick marks a power of ten. There's only room to label some, and fewer still on a phone.
pub type Rank = major | minor | unlabeled
pub data Tick { strength: F64, x: F64, rank: Rank }

pub data Layout { nodes: List<Node>, ticks: List<Tick> }

// These are the logarithms of the strengths at its two ends.
data Scale { top: F64, bottom: F64 }

fn Scale.x(self, strength: F64) -> F64 { (@top - strength.log10()) / (@top - @bottom) }

pub fn lay_out(made: Sheet) -> Layout {
  top = made.strength(:stock).log10()
  weakest = made.sources().map(it => made.strength(it).log10()).min() else top
  scale = Scale { top, bottom: min(weakest, top - 1.0) }

  var nodes: List<Node> = [Node { source: :stock, x: 0.0, branch: none }]
  add_descendants(made, scale, edit nodes)
  Layout { nodes, ticks: ticks_on(scale) }
}

// Adds those of the last node. Going depth first keeps any two branches from crossing.
fn add_descendants(made: Sheet, scale: Scale, edit nodes: List<Node>) {
  row = nodes.size - 1
  for index, vial in made.vials {
    if vial.source != nodes[row].source { continue }

    branch = Branch { from_x: nodes[row].x, rise: nodes.size - row }
    nodes.push(Node { source: :vial(index), x: scale.x(made.strength(:vial(index))), branch })
    add_descendants(made, scale, edit nodes)
  }
}

fn ticks_on(scale: Scale) -> List<Tick> {
  // A vial that's a shade off a power of ten still gets that tick.
  first = (scale.top + 0.01).floor().to_int_clamped()
  last = (scale.bottom - 0.01).ceil().to_int_clamped()
  count = first - last + 1
  List.filled_by(count, index => {
    strength = F64.from_decimal(1, first - index)
    Tick { strength, x: scale.x(strength), rank: rank_of(index, count) }
  })
}

// At most ten ticks are labeled, and at most three of those are major.
fn rank_of(index: Int, count: Int) -> Rank {
  spacing = count.ceil_div(10)
  if index % (spacing * count.ceil_div(3 * spacing)) == 0 { return :major }
  if index % spacing == 0 { :minor } else { :unlabeled }
}

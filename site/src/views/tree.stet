// The drawing of what to weigh into what.
import ../rules/names
import ../rules/sheet { Sheet }
import ../rules/strengths
import ../rules/tree_layout { Node }
import ./glassware { Glass }

// A sample goes by the strength that was asked for. Only the worksheet shows a smaller error.
const notable_error = 0.001

pub view Tree(made: Sheet) {
  live layout = tree_layout.lay_out(made)

  <div class="tree">
    <div class="scale" aria-hidden="true">
      for index, tick in @layout.ticks key index {
        <div class="tick {tick.rank.name}" style.left="{percent(tick.x)}%">
          <span>{strengths.show(tick.strength)}</span>
        </div>
      }
    </div>
    <ol aria-label="Tree of vials">
      for node in @layout.nodes key names.of_source(node.source) {
        match node.source {
          :stock => <StockRow made={made}/>
          :vial(index) => <VialRow made={made} index={index} node={node}/>
        }
      }
    </ol>
  </div>
}

view StockRow(made: Sheet) {
  stock = made.request.stock
  bench = made.request.bench

  <li class="node">
    <div class="place">
      <Glass fullness={0.8} faintness={0.0} label="" is_capped={true}/>
      <div class="caption">
        <p class="title">
          <strong>{strengths.show(stock.strength)}</strong>" "<span class="kind">"Stock"</span>
        </p>
        <p class="recipe">
          "gives {bench.show(made.given(:stock))} of its {bench.show(stock.weight)}"
        </p>
      </div>
    </div>
  </li>
}

view VialRow(made: Sheet, index: Size, node: Node) {
  vial = made.vials.get(index) else return
  bench = made.request.bench
  strength = made.strength(node.source)
  nominal: F64 = if made.target_of(index) is some(target) { target.strength } else { strength }

  <li
    class="node"
    class.sample={vial.purpose is :sample(_)}
    class.finished={index < made.finished_count()}
    class.current={index == made.finished_count()}
  >
    if node.branch is some(branch) {
      <div
        class="branch"
        style.left="{percent(branch.from_x)}%"
        style.width="{percent(node.x - branch.from_x)}%"
        style.height="{100 * branch.rise}%"
      ></div>
    }
    <div class="place" style.left="{percent(node.x)}%">
      <span class="sr-only">"Vial {names.letter(index)}"</span>
      <Glass
        fullness={F64(vial.total()) / F64(bench.capacity())}
        faintness={node.x}
        label={names.letter(index)}
        is_capped={index < made.finished_count()}
      />
      <div class="caption">
        <p class="title">
          <strong>{strengths.show(nominal)}</strong>
          " "
          <span class="kind">
            {names.of_purpose(vial.purpose)}
            if strengths.error(strength, nominal).abs() >= notable_error {
              ", {strengths.show_error(strength, nominal)}"
            }
          </span>
        </p>
        <p class="recipe">
          <span>"{bench.show(vial.dose)} of {names.of_source(vial.source)}"</span>
          if vial.solvent > 0 { " " <span>"+ {bench.show(vial.solvent)} solvent"</span> }
        </p>
      </div>
    </div>
  </li>
}

fn percent(share: F64) -> F64 { (100.0 * share).round_to(2) }

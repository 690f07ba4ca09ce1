import ./fixtures { LikelyRequest, mg, request_for }
import ./reworking
import ./sheet { Vial }

fn tenfold(source: Source) -> Vial {
  Vial { source, purpose: :spare(0), dose: mg(100), solvent: mg(900) }
}

test "a vial's descendants come straight after it, each at its strength" {
  vials: List<Vial> = [tenfold(:stock), tenfold(:stock), tenfold(:vial(0))]
  layout = lay_out(Sheet { request: request_for([]), vials })
  expect layout.nodes.map(it => it.source) == [:stock, :vial(0), :vial(2), :vial(1)]
  expect layout.nodes.map(it => it.x.round_to(6)) == [0.0, 0.5, 1.0, 0.5]
  expect layout.nodes.filter_map(it => it.branch?.rise) == [1, 1, 3]
  expect layout.ticks.map(it => (it.strength, it.x)) == [(0.1, 0.0), (0.01, 0.5), (0.001, 1.0)]
}

test "every vial is drawn once, on a branch from its source" (likely: LikelyRequest) {
  made = reworking.start(likely.request()).sheet
  nodes = lay_out(made).nodes
  expect made.sources().all(source => nodes.count(it => it.source == source) == 1)
  for row, node in nodes {
    (:vial(index), some(branch)) = (node.source, node.branch) else continue
    expect nodes[row - branch.rise].source == made.vials[index].source
    expect nodes[row - branch.rise].x == branch.from_x and node.x <= 1.0
  }
}

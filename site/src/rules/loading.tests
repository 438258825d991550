// Each of these weighs 25 kg for every 1000 mm of its width.
fn glass(rack: Text?, width: Int = 1000) -> Pane {
  Pane { mark: "P", opening: "1", width, height: 1000, thickness: 10, rack }
}

test "the pane that's fitted first is loaded last" {
  racks = [Rack { letter: "A" }, Rack { letter: "B" }]
  loading = load([glass("B"), glass("A"), glass("B"), glass("B")], racks)
  expect loading.supplier_order(0) == [1]
  expect loading.supplier_order(1) == [3, 2, 0]
  expect loading.unplaced.is_empty()
}

test "a pane that can't go on is unplaced, and says why" {
  rack = Rack { letter: "A", length: 2000, slots: 2, safe_load_kg: 75 }
  panes = [
    glass(none),
    glass("Z"),
    glass("A", width: 2001),
    glass("A", width: 2000),
    glass("A", width: 1001),
    glass("A"),
    glass("A", width: 100),
  ]

  loading = load(panes, [rack])
  expect loading.stacks[0] == [3, 5]
  expect loading.unplaced.map(it => "{it.turn} {it.reason.name}")
    == ["0 no_rack", "1 no_rack", "2 too_long", "4 too_heavy", "6 no_slot"]
}

test "a fitter always finds the next pane at the front" (choices: List<u8>) {
  racks = [Rack { letter: "0", slots: 3 }, Rack { letter: "1" }]
  loading = load(choices.map(choice => glass("{choice % 3}")), racks)
  var loaded = [loading.supplier_order(0), loading.supplier_order(1)]
  for turn, choice in choices {
    if loading.unplaced.any(it => it.turn == turn) { continue }
    expect loaded[choice % 3].pop() == turn
  }

  expect loaded.all(stack => stack.is_empty())
}

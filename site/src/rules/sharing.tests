import random
import ./hut { glass }

// Each pane is a meter high, so it weighs 1 kg for every 40 mm of its width.
fn yard_of(slots: [loading.Slots], kilograms: [Int], take choices: List<List<Int>>) -> Yard {
  Yard {
    racks: slots.map(count => Rack { letter: "R", slots: count, safe_load_kg: 60 }),
    panes: kilograms.map(kg => glass("P", 40 * kg, 1000)),
    choices,
  }
}

test "two panes on full racks can change places" {
  expect yard_of([1, 1], [10, 10], [[1, 0], [0, 1]]).share_out([[0], [1]]) == [[1], [0]]
}

test "later panes each move along to make way, but only if the last has somewhere to go" {
  expect yard_of([1, 1, 1], [10, 10, 10], [[1, 0], [1, 2], [2, 0]]).share_out([[0], [1], [2]])
    == [[2], [0], [1]]
  expect yard_of([1, 1, 1], [10, 10, 10], [[1, 0], [1, 2], [2]]).share_out([[0], [1], [2]])
    == [[0], [1], [2]]
}

test "two light panes make way for a heavy one" {
  yard = yard_of([9, 9], [50, 20, 20], [[1, 0], [1, 0], [1, 0]])
  expect yard.share_out([[0], [1, 2]]) == [[1, 2], [0]]
}

// It's too large for the search to finish, so this is where it gives up.
test "in a large and crowded yard, every held pane has a place and no rack is overfull" (
  seed: u64,
) {
  set_time_limit(120s)
  var rng = random.new(seed)
  kilograms = List.filled_by(40, _ => rng.between(5, 15))
  choices = List.filled_by(40, _ => rng.sample([0, 1, 2, 3, 4], rng.between(1, 5)))
  yard = yard_of([6, 6, 6, 6, 6], kilograms, choices)
  held = Yard { ..yard, choices: choices.map(it => it.reversed()) }.share_out([[], [], [], [], []])
  stacks = yard.share_out(held)
  for turn in 0..40 {
    match rack_of(stacks, turn) {
      some(at) => expect choices[turn].has(at) and stacks.count(it => it.has(turn)) == 1
      none => expect rack_of(held, turn) is none
    }
  }

  expect stacks.all(stack => stack.size <= 6 and stack.sum(turn => kilograms[turn]) <= 60)
}

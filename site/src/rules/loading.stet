// Which panes go on which rack, and in what order. The panes come in fitting order, and each is
// known here by its turn, which is its position in that list.
import json { Json }
import ./pane { Pane }

pub type RackLength = Int where 1000 <= it <= 5000, "Give 1000 to 5000 mm."
pub type Slots = Int where 1 <= it <= 60, "Give 1 to 60 panes."
pub type SafeLoad = Int where 50 <= it <= 5000, "Give 50 to 5000 kg."

pub data Rack is Json {
  letter: Text,
  length: RackLength = 2500,
  slots: Slots = 12,
  safe_load_kg: SafeLoad = 600,
  // The id of the delivery that it comes with.
  delivery: Int = 0,
}

pub type Refusal = no_rack | too_long | no_slot | too_heavy
pub data Unplaced { turn: Int, reason: Refusal }

// There's a stack for each rack, which lists its panes from the front to the back.
pub type Loading { pub readonly stacks: List<List<Int>>, pub readonly unplaced: List<Unplaced> }
  // No pane is behind one that's fitted later.
  claim every stack in @stacks { is_in_fitting_order(stack) }

spec fn is_in_fitting_order(stack: [Int]) -> Bool {
  every behind in 0..stack.size {
    every in_front in 0..behind { stack[in_front] < stack[behind] }
  }
}

pub spec fn times_stacked(stacks: [List<Int>], turn: Int) -> Int {
  stacks.sum(stack => stack.count(it => it == turn))
}

spec fn times_listed(stacks: [List<Int>], unplaced: [Unplaced], turn: Int) -> Int {
  times_stacked(stacks, turn) + unplaced.count(it => it.turn == turn)
}

spec fn holds_safely(rack: Rack, stack: [Int], panes: [Pane]) -> Bool {
  stack.size <= rack.slots
    and stack.sum(turn => grams_at(panes, turn)) <= rack.safe_load_kg * 1000
    and every turn in stack {
      0 <= turn < panes.size
        and panes[turn].rack == rack.letter
        and panes[turn].long_edge() <= rack.length
    }
}

// The pane has no rack, or its rack couldn't take it as well as those that it has.
spec fn cannot_go_on(pane: Pane, racks: [Rack], stacks: [List<Int>], panes: [Pane]) -> Bool {
  at = racks.find_where(rack => pane.rack == rack.letter) else return true
  stack = stacks.get(at) else return false
  pane.long_edge() > racks[at].length
    or stack.size >= racks[at].slots
    or stack.sum(turn => grams_at(panes, turn)) + pane.grams() > racks[at].safe_load_kg * 1000
}

fn grams_at(panes: [Pane], turn: Int) -> Int {
  if panes.get(turn) is some(pane) { pane.grams() } else { 0 }
}

pub fn stack_grams(stack: [Int], panes: [Pane]) -> Int { stack.sum(turn => grams_at(panes, turn)) }

// Why the rack can't take `pane` as well as the stack that it has, or none if it can.
pub fn Rack.refusal(self, stack: [Int], panes: [Pane], pane: Pane) -> Refusal? {
  if pane.long_edge() > @length { return :too_long }
  if stack.size >= @slots { return :no_slot }
  if stack_grams(stack, panes) + pane.grams() > @safe_load_kg * 1000 { return :too_heavy }
  none
}

// When a rack can't take all that's meant for it, the panes that are fitted first get its room.
pub fn load(panes: [Pane], racks: [Rack]) -> Loading {
  // Every pane is on exactly one rack, or else is listed once as unplaced.
  claim every turn in 0..panes.size { times_listed(result.stacks, result.unplaced, turn) == 1 }
  claim result.stacks.size == racks.size
  claim every at in 0..racks.size { holds_safely(racks[at], result.stacks[at], panes) }
  claim every left in result.unplaced {
    0 <= left.turn < panes.size and cannot_go_on(panes[left.turn], racks, result.stacks, panes)
  }

  var stacks = List.filled(racks.size, List<Int>()), unplaced = List<Unplaced>()
  for turn, pane in panes {
    invariant stacks.size == racks.size
    invariant every other in 0..panes.size {
      times_listed(stacks, unplaced, other) == (if other < turn { 1 } else { 0 })
    }

    invariant every stack in stacks { is_in_fitting_order(stack) and stack.all(it => it < turn) }

    if racks.find_where(rack => pane.rack == rack.letter) is some(at) {
      match racks[at].refusal(stacks[at], panes, pane) {
        some(reason) => unplaced.push(Unplaced { turn, reason })
        none => stacks[at].push(turn)
      }
    } else {
      unplaced.push(Unplaced { turn, reason: :no_rack })
    }
  }

  Loading { stacks, unplaced }
}

// The order in which the supplier loads a rack. Each pane covers those that went on before it.
pub fn Loading.supplier_order(self, at: Size) -> List<Int> {
  require at < @stacks.size
  claim is_permutation(result, @stacks[at])
  claim every later in 0..result.size {
    every earlier in 0..later { result[later] < result[earlier] }
  }

  @stacks[at].reversed()
}

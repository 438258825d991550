// Shares out the racks' room among the panes, without taking a place from one that has it. A pane
// is known here by its turn, and a rack by its position.
import ./loading { Rack }
import ./pane { Pane }

// The panes that are on each rack, in any order.
pub type Stacks = List<List<Int>>

// Each pane's choices are the racks that it may go on, with the best first.
pub data Yard { racks: List<Rack>, panes: List<Pane>, choices: List<List<Int>> }

pub fn rack_of(stacks: Stacks, turn: Int) -> Int? { stacks.find_where(stack => stack.has(turn)) }

// In fitting order, each pane takes its best choice that leaves a place for all that are in `held`.
// Those have to be on racks that are among their own choices.
pub fn Yard.share_out(self, take held: Stacks) -> Stacks {
  var stacks = held
  for turn, choices in @choices {
    for edit stack in stacks { stack.retain(it => it != turn) }
    for at in choices {
      if @has_room(stacks, turn, at) {
        stacks[at].push(turn)
      } else {
        stacks = @squeezed_in(stacks, turn, at) else continue
      }

      break
    }
  }

  stacks
}

fn Yard.has_room(self, stacks: Stacks, turn: Int, at: Int) -> Bool {
  @racks[at].refusal(stacks[at], @panes, @panes[turn]) is none
}

// A later pane that needs a place again, and the racks to try, starting with the one that it's on.
data Mover { turn: Int, racks: List<Int> }

// The stacks with the pane on this rack, if the panes that are fitted after it can make way.
fn Yard.squeezed_in(self, stacks: Stacks, turn: Int, at: Int) -> Stacks? {
  var settled = stacks.map(stack => stack.filter(it => it < turn))
  if not @has_room(settled, turn, at) { return none }
  settled[at].push(turn)

  var movers = List<Mover>()
  for present, stack in stacks {
    for later in stack.filter(it => it > turn) {
      movers.push(Mover { turn: later, racks: @choices[later].sorted_by(it => it != present) })
    }
  }

  // Those that are hardest to place go first.
  @packed(settled, movers.sorted_by(it => (it.racks.size, -@panes[it.turn].grams())))
}

// Packing by weight could take for ever, so a search gives up after this many dead ends. That only
// sends a pane on to its next choice.
const most_dead_ends = 500

// The stacks with every mover on one of its racks. At a dead end, the one before tries its next.
fn Yard.packed(self, take settled: Stacks, movers: [Mover]) -> Stacks? {
  var stacks = settled, picks = List<Int>(), tried = 0, dead_ends = 0
  while movers.get(picks.size) is some(mover) {
    if mover.racks[tried..].find_where(at => @has_room(stacks, mover.turn, at)) is some(skipped) {
      picks.push(tried + skipped)
      stacks[mover.racks[tried + skipped]].push(mover.turn)
      tried = 0
    } else {
      dead_ends += 1
      if dead_ends > most_dead_ends { return none }
      pick = try picks.pop()
      stacks[movers[picks.size].racks[pick]].pop()
      tried = pick + 1
    }
  }

  stacks
}

// How many people it takes to lift a pane, by the site's own limits.
import json { Json }
import ./pane { Edge, Pane }

pub type Kilograms = Int where 5 <= it <= 60, "Give 5 to 60 kg."
pub type Percent = Int where 30 <= it <= 100, "Give 30 to 100%."
pub type TeamSize = Int where 2 <= it <= 8, "Give 2 to 8 people."

pub data Limits is Json {
  alone_kg: Kilograms = 25,
  each_in_team_kg: Kilograms = 20,
  // The share of those two limits that's left on a route with stairs.
  on_stairs_percent: Percent = 80,
  longest_alone: Edge = 1500,
  largest_team: TeamSize = 4,
}

pub type Crew = people(Int) | lifting_gear

pub fn Limits.grams_allowed(self, people: Int, has_stairs: Bool) -> Int {
  kilograms = if people == 1 { Int(@alone_kg) } else { people * @each_in_team_kg }
  percent = if has_stairs { Int(@on_stairs_percent) } else { 100 }
  kilograms * percent * 10
}

// Nobody's share of the weight is over their limit, and nobody is left alone with a long pane.
spec fn is_safe(limits: Limits, pane: Pane, has_stairs: Bool, people: Int) -> Bool {
  limit = 1000 * (if people == 1 { limits.alone_kg } else { limits.each_in_team_kg })
  percent = if has_stairs { limits.on_stairs_percent } else { 100 }
  100 * pane.grams() <= people * limit * percent
    and (people > 1 or max(pane.width, pane.height) <= limits.longest_alone)
}

pub fn Limits.crew_for(self, pane: Pane, has_stairs: Bool) -> Crew {
  claim if result is :people(count) {
    1 <= count <= @largest_team and is_safe(self, pane, has_stairs, count)
  }

  claim if result is :people(count) {
    every fewer in 1..count { not is_safe(self, pane, has_stairs, fewer) }
  }

  claim if result is :lifting_gear {
    every count in 1..=@largest_team { not is_safe(self, pane, has_stairs, count) }
  }

  for count in 1..=@largest_team {
    if count == 1 and pane.long_edge() > @longest_alone { continue }
    if pane.grams() <= @grams_allowed(count, has_stairs) { return :people(count) }
  }

  :lifting_gear
}

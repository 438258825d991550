// Reads a job that was saved. It may have been edited by hand, so this refuses one that the page's
// own tools couldn't have made, and that the rules therefore don't expect.
import json
import unicode
import ./geometry { Point }
import ./job { Job }
import ./parts { Part }

// Every field of a Job has a default, so this is what tells one from any other JSON.
data Outline is json.Json { parts: List<Part> }

pub fn read_job(text: Str) -> Job? {
  _ = try json.try_decode<Outline>(text)
  found = try json.try_decode<Job>(text)
  if is_sound(found) { found } else { none }
}

pub fn is_sound(job: Job) -> Bool {
  job.parts.all(part => fits(job, part))
    and Set.of(job.parts.map(part => part.id)).size == job.parts.size
    and are_distinct(job.parts.filter_map(part => part.number()))
    and are_distinct(job.panes.map(pane => pane.mark))
}

fn are_distinct(names: [Text]) -> Bool {
  Set.of(names.map(it => unicode.lower(it))).size == names.size
}

pub fn fits(job: Job, part: Part) -> Bool {
  0 <= part.id < 1_000_000_000
    and 0 <= part.floor < job.floor_count
    and not part.is_on(job.floor_count)
    and is_grid_point(job, part.at)
    and is_grid_point(job, part.end())
}

fn is_grid_point(job: Job, point: Point) -> Bool {
  job.sheet().holds(point) and point.snapped() == point
}

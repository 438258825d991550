// Reads a job that was saved. It may have been edited by hand, so this refuses one that the page's
// own tools couldn't have made, and that the rules therefore don't expect.
import json
import unicode
import ./geometry { Point }
import ./job { Job }
import ./parts { Part }

// Every field of a Job has a default, so this is what tells one from any other JSON.
data Outline is json.Json { parts: List<Part> }

pub fn read_job(text: Str) -> Job? {
  _ = try json.try_decode<Outline>(text)
  found = try json.try_decode<Job>(text)
  if is_sound(found) { found } else { none }
}

pub fn is_sound(job: Job) -> Bool {
  job.has_unbroken_runs()
    and are_ids(job.deliveries.map(delivery => delivery.id))
    and are_ids(job.parts.map(part => part.id))
    and job.parts.all(part => fits(job, part))
    and job.each_delivery().all(it => are_distinct(it.parts.filter_map(part => part.number())))
    and are_distinct(job.panes.map(pane => pane.mark))
}

fn is_id(id: Int) -> Bool { 0 <= id < 1_000_000_000 }

fn are_ids(ids: [Int]) -> Bool { ids.all(is_id) and Set.of(ids).size == ids.size }

fn are_distinct(names: [Text]) -> Bool {
  Set.of(names.map(it => unicode.lower(it))).size == names.size
}

pub fn fits(job: Job, part: Part) -> Bool {
  is_id(part.id)
    and job.deliveries.any(delivery => part.is_there_for(delivery.id))
    and 0 <= part.floor < job.floor_count
    and not part.is_on(job.floor_count)
    and is_grid_point(job, part.at)
    and is_grid_point(job, part.end())
}

fn is_grid_point(job: Job, point: Point) -> Bool {
  job.sheet().holds(point) and point.snapped() == point
}

// A small job that tests share, whose answers can be worked out by hand.
import ./job { Job }
import ./loading { Rack }
import ./pane { Pane }
import ./parts { Door, Stairs }
import ./sketch { put, put_box }

pub const door_id = 4
pub const opening_id = 5
pub const rack_id = 6

// One room, with a rack in the yard. The rack, the door and the opening are in a line, so a carry
// goes straight north from y = 12,250 to y = 1,500.
pub fn hut() -> Job {
  var job = Job { name: "Hut", width_m: 20, depth_m: 15 }
  job.clearance.beside = 250
  put_box(edit job, 0, 1000, 1000, 11_000, 9000)
  put(edit job, 0, 5000, 9000, :north, :door(Door { number: "D1" }))
  put(edit job, 0, 5000, 1000, :south, :opening("1"))
  put(edit job, 0, 5000, 13_000, :north, :rack(Rack { letter: "A" }))
  job
}

// The same with a floor above. Its stairs are in that line too, and lead to opening 2.
pub fn tall_hut() -> Job {
  var job = Job { ..hut(), floor_count: 2 }
  put_box(edit job, 1, 1000, 1000, 11_000, 9000)
  put(edit job, 1, 5000, 1000, :south, :opening("2"))
  put(edit job, 0, 5000, 6500, :north, :stairs(Stairs {
    number: "S1",
    length: 3000,
    headroom: 2000,
  }))

  job
}

pub fn glass(mark: Str, width: Int, height: Int, opening: Str = "1") -> Pane {
  Pane { mark, opening, width, height, thickness: 10, rack: "A" }
}

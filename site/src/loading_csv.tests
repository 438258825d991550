import ./rules/hut { glass }
import ./rules/job { Job }
import ./rules/pane { Pane }

test "the file has each rack in loading order, and then the unplaced panes" {
  panes: List<Pane> = [glass("P1", 900, 500), glass("P2", 3000, 500), glass("P3", 400, 600)]
  expect loading_csv(Plan(Job { ..hut.hut(), panes })).lines()[1..]
    == ["A,1,P3,1,400,600,10", "A,2,P1,1,900,500,10", "Unplaced,,P2,1,3000,500,10"]
}

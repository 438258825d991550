import ./hut { glass }

test "a line reads the same, whatever divides its cells" {
  line = each(
    "P1\t1\t900\t1200\t6.4\ta",
    "P1, 1, 900, 1200, 6.4, A",
    "P1;1;900;1200;6,4;A\r\n;;;\r\n",
    "\n P1  1 900 1200 6.40 A",
  )
  expect read_schedule(line, hut.hut())
    == Schedule { panes: [Pane { ..glass("P1", 900, 1200), thickness: 6.4 }] }
}

test "headings put the columns in any order, and a quantity makes several panes" {
  text = "Qty,Height (mm),Pane width,Notes,Opening ref,Ref.,Glass thickness\n2,1200,900,\"low, left\",1,P1,10"
  expect read_schedule(text, Job {}).panes
    == ["P1/1", "P1/2"].map(mark => Pane { ..glass(mark, 900, 1200), rack: none })
}

test "each bad line is reported by its number" {
  text = "p1 1 900 900 4\n\nP2 1 90 900 4\nP3 1 900 900 4/16/4\nP4 1 900\nP5 1 900 900 4\nP5 1 900 900 4\nP6 1 900 900 1"
  found = read_schedule(text, Job { panes: [glass("P1", 500, 500)] })
  expect found.panes.size == 1
  expect found.mistakes.map(it => "{it.line}: {it.message}") == [
    "1: There's already a pane p1.",
    "3: The width is “90”, and should be a whole number from 100 to 5000 mm.",
    "4: The thickness is “4/16/4”, and should be the glass alone, from 2 to 80 mm.",
    "5: It has no height.",
    "7: There's already a pane P5.",
    "8: The thickness is “1”, and should be the glass alone, from 2 to 80 mm.",
  ]
}

test "a line is never dropped in silence" (rest: Text) {
  found = read_schedule("P1,1,{rest}", Job {})
  expect found.panes.size + found.mistakes.size > 0
}

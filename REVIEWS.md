# Reviews

## 2027-01-08, of eb9cbb2

I read the rules and the screens, and drove the built page in Chromium. I tried edits to a sent
delivery, Undo, two tabs, odd pastes, a cut-off file, full storage, replacing and reopening jobs, the
print styles (not on paper), and a school of 480 panes. In 12 random jobs, I compared the page with a
separate model: 264 rows of loading sheets, and 81 clear routes' crews and room from walls, doors and
racks. They all agreed. Positions are in millimeters from the sheet's top left.

### Bugs, worst first

**1. Numbering a new opening sends another opening's panes to it, without warning.**

- Input: in the sample, paste `N1,14,1200,900,6,C` and `N2,15,600,900,6,C` on two lines, without
  replacing the schedule. Draw opening 15 first: press the Opening tool at (32,700, 3,000), and change
  the number that it's given, 14, to 15. Then draw opening 14, at (31,500, 2,300).
- Right answer: N1 goes to 14 and N2 to 15, as the schedule says. He only drew the windows in another
  order than the page numbers them, and never changed N1.
- What it did: N1's opening became 15. Both panes are clear "to 15", at 17.3 m, and Rack C's loading
  sheet gives 15 for both. Opening 14 has no pane. The only message was "Now clear: N2." Renumbering 15
  again takes both panes along, so that doesn't part them.

**2. A tab that's busy choosing racks erases another tab's "Sent" tick, and reloads that delivery.**

- Input: in the sample, paste 240 lines as the whole schedule, without putting unplaced panes on the
  nearest rack. Line n is `G<n>,<1 + n mod 13>,<600 + 100 × (n mod 19)>,900,8,A`. "Plan the deliveries"
  makes 20. Open a second tab. In the first, click "Use the nearest racks", which takes about 8 s. A
  second later, tick delivery 2 in the second tab. It shows as ticked and is saved, with G13 to G24 on
  Rack A.
- Right answer: the tick stays, and so do those panes. The ticket says "Until it's unticked, a sent
  delivery's racks hold the panes that were sent", and nobody unticked it.
- What it did: when the first tab finished, delivery 2 was unticked in both, with seven of its panes on
  Rack B and three on Rack C. The only message was "Every pane is on a rack." Undo in the first tab
  brought back the loading but not the tick, and the second had no Undo. It also happened with 144
  panes in four deliveries, in a larger building.

**3. Switching between two jobs loses a third for good.**

- Input: name the sample Birch. Load the sample and name it Cedar, and again as Dale. Now reopen Cedar
  and Dale by turns from the Job menu, nine times in all, changing the Due note each time. Reload.
- Right answer: Birch can be reopened. README.md says that the last ten replaced jobs can be, and
  there have only ever been three.
- What it did: Birch left the menu at the ninth switch, with no warning, and is nowhere in the
  browser's storage. All ten entries are copies of the other two, which read alike: "Reopen Cedar,
  with 22 panes" and "Reopen Dale, with 22 panes". Nine of them are out of date.

### For the owner to decide

I saw each of these. They follow README.md or a ticket, but could hurt.

- **A sent delivery's number can change.** Splitting an earlier one makes the supplier's "Delivery 2"
  into 3, and gives its number to another truck. The ticket's case 6 asks for this.
- **A sent sheet's Opening can change.** P10's went from 1 to 13 with no warning, under "Sent".
- **If the last delivery is sent, its unplaced pane has nowhere to go.** Tick the sample as it opens,
  and P16 is stuck until he unticks it or pastes another pane.
- **Opening an older file of the same job drops its ticks,** and the message doesn't say so.
- **Replacing the schedule is the paste's default, and only Undo brings the old one back.** After a
  reload it's gone, since it isn't kept among the replaced jobs.
- **Other headings for more than the glass are read as the glass's,** in silence: "Frame width", "Frame
  height", "IGU thickness" and "Total thickness". A 24 mm unit then counts as 24 mm of glass.
- **Without headings, a stray sixth cell is taken as a rack, and then replaced by the nearest one.** So
  `W1,1,1200,900,10,8`, meant as 10.8 mm, gives 10 mm, and `W1,1,1200,900,6,3`, meant as three panes,
  gives one. Neither gets a message.
- **A pane with no sizes yet can pass for headings.** As a last line, `W 2,2,TBC,TBC,6,H` is left out,
  and the paste is taken. The only sign is "Columns not read", with three of its cells.
- **A blocked pane is loaded in front of later ones.** The sample's P07 has to be lifted off and put
  somewhere before P08 and P09 can be reached. Its sheet says only "No clear route yet".
- **Changes that alter no route are as slow as those that do.** With 480 panes in 14 deliveries, on
  three floors of a 100 × 60 m sheet, renaming the job or adding a room's name froze the page for
  about 20 s, as did a reload.
- **Two limits that you've already settled still give clear routes.** P01 passes a ground-floor wall
  across S1 at y = 4,500. A pane crosses the air over the hall, once that has upstairs walls and a door.

## 2027-01-08, of b797c9c

I drove the released page in Chromium, where the review above hadn't looked: the drawing tools, touch
and keys, numbers typed in fields, the CSV's text, and sheets printed to PDF. I didn't retry bugs 1 to
3, and the code hasn't changed since. These found nothing:

- About 2,500 random drags, presses and keys raised no error. In five runs of 60, undoing everything,
  redoing it and reloading each gave the right job and plan.
- In 285 random variants of the sample, with 48 panes each, mirroring the building never changed which
  panes were clear, and no pane was blocked where a longer one was clear.
- The sheets of 260 panes had every row. Long marks and dark mode printed properly.

### Bugs, worst first

**4. Moving a wall tears a hole in the next room, and a blocked pane is called clear through it.**

- Input: in the sample, lower D4 to 2050 mm, which blocks P19. With Adjust, drag the classroom block's
  south wall 1 m north, from (10,750, 16,000) to (10,750, 15,000).
- Right answer: the hall stays closed, and P19 stays blocked. It needs 2,300 mm of height, and each of
  the hall's doors has 2,050. He moved none of the hall's walls, and drew no way in. Other moves keep
  rooms closed, as when the hall's south wall is dragged 1 m south.
- What it did: the hall's west wall was cut short at y = 15,000, while its south wall stayed at 16,000.
  The page said "Now clear: P19. 11.8 m less carrying." That pane, of 151.2 kg, goes in through the
  hole and through no door, at 24.9 m. The hole can be seen on the drawing, and the hall is shaded as
  yard, but nothing warns of it.

**5. A wall under the far half of a flight blocks panes, though README.md says that it's under it.**

- Input: in the sample, draw a ground-floor wall from (17,000, 5,000) to (18,250, 5,000), as for a
  cupboard under S1. That flight rises from y = 7,800 to 4,200, so this is 2.8 m along its 3.6 m.
- Right answer: no route changes. The first of README.md's limits is "A wall across the far half of a
  flight is taken to be under it or over it". The same wall at y = 4,750 changes none.
- What it did: "Now blocked: P01, P02, P03, P04, P09", and P01's card says "It's too tight near Stairs
  S1." The shorter panes still pass. At y = 5,250 it blocked all eight that were clear upstairs. A
  first-floor wall at y = 7,000, over the flight's foot, blocked the same five.

**6. A large site's printed floor plan can't be read, even on large paper.**

- Input: set the drawing to 100 × 60 m, and print the floor sheets. I used a school 88 m long, with 40
  openings on each floor.
- Right answer: the crew can read the numbers of the openings and doors, since the table under the plan
  sends them by those. SPEC.md asks for printable floor sheets, and Settings allows 100 m.
- What it did: on A4, the openings' numbers are 2.2 pt, and the doors' are smaller, beside a table in
  8 pt. On A3 they're 2.9 pt, and at A1's width they're still 2.9 pt, since the plan stops growing.

### For the owner to decide

I saw each of these too.

- **A sheet's second page doesn't say whose it is.** With 24 panes on Rack A, loads 18 to 24 print on
  an A4 page with no job, rack or delivery. The first page doesn't say that there's another.
- **A pinch can change the job instead of zooming.** If the first finger lands on a rack, the rack is
  moved. With Adjust, a pinch moved a wall by 1.25 m, and with Wall it drew one.
- **A redrawn opening takes a removed one's number, and its panes.** Remove the hall's east wall, draw
  it again, and put an opening where 13 was. It's numbered 11, and the page says "Now clear: P20",
  which is 8 m from its real opening. Retyping the number as 13 would then be bug 1.
- **An opening that's dragged to the opposite wall is glazed from outside.** Drag 6 to the north wall,
  and P15 is clear round the building, through no door. Do that with 106, and P06 is blocked, with "No
  door or stairs lead there from Rack B, or that floor's outer walls have a gap."
- **An opening can't be called S1, D1 or A** while a flight, a door or a rack is, and those can't be
  renamed. A schedule may well number its south windows S1, S2 and so on.
- **A refused number doesn't say what's allowed.** A side room of 100 mm, or a limit of 12.5 kg, gets
  only "This isn't valid.", and the field goes back to its old value.
- **The CSV doesn't say that a pane is blocked,** as its loading sheet does.

# Reviews

## 2027-01-08, of eb9cbb2

I read the rules and the screens, and drove the built page in Chromium. I tried edits to a sent
delivery, Undo, two tabs, odd pastes, a cut-off file, full storage, replacing and reopening jobs, the
print styles (not on paper), and a school of 480 panes. In 12 random jobs, I compared the page with a
separate model: 264 rows of loading sheets, and 81 clear routes' crews and room from walls, doors and
racks. They all agreed. Positions are in millimeters from the sheet's top left.

### Bugs, worst first

**1. Numbering a new opening sends another opening's panes to it, without warning.**

- Input: in the sample, paste `N1,14,1200,900,6,C` and `N2,15,600,900,6,C` on two lines, without
  replacing the schedule. Draw opening 15 first: press the Opening tool at (32,700, 3,000), and change
  the number that it's given, 14, to 15. Then draw opening 14, at (31,500, 2,300).
- Right answer: N1 goes to 14 and N2 to 15, as the schedule says. He only drew the windows in another
  order than the page numbers them, and never changed N1.
- What it did: N1's opening became 15. Both panes are clear "to 15", at 17.3 m, and Rack C's loading
  sheet gives 15 for both. Opening 14 has no pane. The only message was "Now clear: N2." Renumbering 15
  again takes both panes along, so that doesn't part them.

**2. A tab that's busy choosing racks erases another tab's "Sent" tick, and reloads that delivery.**

- Input: in the sample, paste 240 lines as the whole schedule, without putting unplaced panes on the
  nearest rack. Line n is `G<n>,<1 + n mod 13>,<600 + 100 × (n mod 19)>,900,8,A`. "Plan the deliveries"
  makes 20. Open a second tab. In the first, click "Use the nearest racks", which takes about 8 s. A
  second later, tick delivery 2 in the second tab. It shows as ticked and is saved, with G13 to G24 on
  Rack A.
- Right answer: the tick stays, and so do those panes. The ticket says "Until it's unticked, a sent
  delivery's racks hold the panes that were sent", and nobody unticked it.
- What it did: when the first tab finished, delivery 2 was unticked in both, with seven of its panes on
  Rack B and three on Rack C. The only message was "Every pane is on a rack." Undo in the first tab
  brought back the loading but not the tick, and the second had no Undo. It also happened with 144
  panes in four deliveries, in a larger building.

**3. Switching between two jobs loses a third for good.**

- Input: name the sample Birch. Load the sample and name it Cedar, and again as Dale. Now reopen Cedar
  and Dale by turns from the Job menu, nine times in all, changing the Due note each time. Reload.
- Right answer: Birch can be reopened. README.md says that the last ten replaced jobs can be, and
  there have only ever been three.
- What it did: Birch left the menu at the ninth switch, with no warning, and is nowhere in the
  browser's storage. All ten entries are copies of the other two, which read alike: "Reopen Cedar,
  with 22 panes" and "Reopen Dale, with 22 panes". Nine of them are out of date.

### For the owner to decide

I saw each of these. They follow README.md or a ticket, but could hurt.

- **A sent delivery's number can change.** Splitting an earlier one makes the supplier's "Delivery 2"
  into 3, and gives its number to another truck. The ticket's case 6 asks for this.
- **A sent sheet's Opening can change.** P10's went from 1 to 13 with no warning, under "Sent".
- **If the last delivery is sent, its unplaced pane has nowhere to go.** Tick the sample as it opens,
  and P16 is stuck until he unticks it or pastes another pane.
- **Opening an older file of the same job drops its ticks,** and the message doesn't say so.
- **Replacing the schedule is the paste's default, and only Undo brings the old one back.** After a
  reload it's gone, since it isn't kept among the replaced jobs.
- **Other headings for more than the glass are read as the glass's,** in silence: "Frame width", "Frame
  height", "IGU thickness" and "Total thickness". A 24 mm unit then counts as 24 mm of glass.
- **Without headings, a stray sixth cell is taken as a rack, and then replaced by the nearest one.** So
  `W1,1,1200,900,10,8`, meant as 10.8 mm, gives 10 mm, and `W1,1,1200,900,6,3`, meant as three panes,
  gives one. Neither gets a message.
- **A pane with no sizes yet can pass for headings.** As a last line, `W 2,2,TBC,TBC,6,H` is left out,
  and the paste is taken. The only sign is "Columns not read", with three of its cells.
- **A blocked pane is loaded in front of later ones.** The sample's P07 has to be lifted off and put
  somewhere before P08 and P09 can be reached. Its sheet says only "No clear route yet".
- **Changes that alter no route are as slow as those that do.** With 480 panes in 14 deliveries, on
  three floors of a 100 × 60 m sheet, renaming the job or adding a room's name froze the page for
  about 20 s, as did a reload.
- **Two limits that you've already settled still give clear routes.** P01 passes a ground-floor wall
  across S1 at y = 4,500. A pane crosses the air over the hall, once that has upstairs walls and a door.

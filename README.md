# Glass Delivery and Carry Plan

A web page for the foreman of a reglazing job. It shows where each rack of glass stands, how each
pane gets from its rack to its opening, and the order in which the supplier has to load the racks.
It has no server, and keeps the job in the browser. It's written in Stet, whose pages are
experimental, and it has been tried only in Chromium.

    stet run --watch    # serves it at http://127.0.0.1:8080, with Node 22.15 or later
    stet prove          # proves the claims
    stet test           # runs the tests, some of which need Chromium. --scripts adds test/
    stet release        # writes the site to site/dist

## Limits

- A wall under or over a flight's far half still blocks panes that reach it from the flight's middle,
  so leave it out. To close a flight, draw a wall across its foot on the lower floor.
- A pasted line with no sizes can be taken for headings, so check the count of panes.
- All that an upper floor's walls enclose is floor, so a courtyard or a void needs a wall round it,
  with no door.
- Flights stay closed where they overlap, and the page says so. Draw them side by side.
- Deliveries are planned apart, so a change to the building or the settings takes longer with more of
  them. The times are under "The clearance model".
- A browser that's killed may lose the last minute's changes.
- If two tabs save within about 150 milliseconds of each other, one of the two changes may be lost.

## Using it

It opens on a two-story school, where one pane is too long for the landing and one has no rack.

- **Plan.** Drag a rack, and the line under the drawing says what that blocks, unplaces, clears or
  adds to the walking in the whole job. Choose a pane to see its route, its crew, and its outline at
  the tightest place, and use the slider to walk it there. Drag the handles in the list to change
  the fitting order. The other tools draw and adjust walls, doors, openings and stairs. A wall can't
  be shortened past a door or an opening that's in it, so move or remove that first. Without a
  mouse, "Point with the keys" gives a crosshair that works every tool. The drawing shows one
  delivery, and choosing a pane shows its own. A delivery is started from a pane's card. The table
  at the foot has each one's note, "Sent" box and summary, and joins it to the one before. Picking a
  delivery, there or above the drawing, scrolls the fitting order to its heading. Starting one keeps
  the chosen pane's row in view.
- **Schedule.** Paste panes from a spreadsheet, change them, and choose their racks or have the
  nearest ones chosen. "Plan the deliveries" is here too.
- **Loading sheets** and **Floor sheets** are for printing. The loading order also downloads as CSV,
  in UTF-8 with the byte-order mark that Excel needs.
- **Settings** has the lifting limits and the clearances. The ones that it starts with are examples,
  and not a safety standard.
- **Job** adds floors, saves and opens files, and starts afresh. It can reopen the last ten jobs
  that were left for another, even by Undo or Redo. Each is offered once, as it was left, with the
  latest first. An untouched blank job or sample isn't kept. Jobs with the same name are different
  jobs, and opening a file always makes another. If the browser has no room to keep a job that's left,
  the page says so. Undo goes back 200 changes, and is cleared by a reload or by a change in another
  tab.

Every tab has the same job. If another has saved since this one last heard, a change, Undo or Redo is
refused, with a message, and the newer job is shown. A refused paste keeps its text. A tab that has
been busy shows its change first, and saves it or takes it back a moment later, once it has heard from
the others.

## Changing the building

A wall that's moved takes along its doors and openings, and the ends of the walls that are square to
it and end on it. Walls that met stay joined: none is cut back from another that it meets, and a new
piece of wall closes any gap that's left. All of that is one change. Stretching or removing a wall
closes no gap.

- The wall stops at a door or an opening in a wall whose end it's taking along. It also stops 250 mm
  short of lying where one of its own doors would go through another wall.
- The floor that it passes over goes to the room that grows, along with any other door that's there.
- A move removes no wall. One that would be cut back to nothing is left whole, so use Undo to take back
  a move that added a piece.

Changing an opening's number changes no pane. The panes for the old number have no opening, and count
as blocked, until one has it again.

## Pasting a schedule

Without a line of headings, the columns are in the order below. With one, they can be in any order.
A heading is known if it has one of these words, in capitals or not, and whatever punctuation is
round it. So "Qty:" and "Glass width (mm)" are both known.

| Column | Words |
|-|-|
| Mark | mark, pane, ref, item, id |
| Opening | opening, window |
| Width | width, w |
| Height | height, h |
| Thickness | thickness, thick, t |
| Rack, if you like | rack, stillage |
| Quantity, if you like | quantity, qty, count, pcs |

- A heading with several of those words goes by the last that names a size or a quantity, or else
  by the last that names an opening or a rack. So "Pane width" is a width, and "Opening ref" is
  the opening. A single letter doesn't count where it's joined to others, as in "W/m²K".
- A width, height or thickness is refused if its heading has "opening" or "window", and so is a
  thickness with "unit" or "overall", since those are larger than the glass. A heading that also has
  "glass" is read.
- If two headings could each be the same column, the paste is refused until one is renamed or
  removed.
- A column whose heading isn't known is left out, and the page lists it before the panes are taken.
  One with no heading is listed by its number.
- A line with more cells than there are headings is refused, and so is a size that's headed as
  centimeters or inches.
- A quoted cell may run over several lines, but not if it has the separator in it too, since that
  could hide a pane.

## Choosing racks

"Place unplaced panes" moves nothing that's loaded. "Use the nearest racks" chooses afresh:

- In fitting order, each pane goes to the nearest rack that has room and a clear route, so far as
  that leaves a place for every later pane that was loaded. Those may have to change racks for it.
- A loaded pane that can't have such a rack keeps its own, even though it's blocked there. An
  unplaced one is left with no rack.
- The search for the later panes' places gives up after 500 dead ends. So where many racks are nearly
  full, a pane may go further than it strictly had to, or stay unplaced if it was.

## Deliveries

Deliveries are numbered from 1, and each is an unbroken run of the fitting order. Each has its own
racks and a "Due" note, and they share the building and the settings. The sample has one delivery,
and so has a job that was saved before there were any.

- "Start a delivery here" splits before any pane but a delivery's first. The new delivery gets
  copies of the racks, and no note.
- "Join to the one before" keeps the earlier one's racks and note. Panes keep their rack letters, and
  any that no longer fit are unplaced.
- A pane that's moved joins the delivery of the pane whose place it takes, and keeps its letter.
- A delivery that loses its last pane goes, with its racks and note, unless it's the only one.
- Pasted panes join the last delivery, unless it's sent. Replacing the schedule leaves only the first.
- Adding, moving, turning, resizing or removing a rack changes its own delivery alone. A new rack gets
  the first letter that's free in its delivery.
- "Place unplaced panes" and "Use the nearest racks" work within every delivery that isn't sent, and
  move no pane to another.
- A summary's weight includes the blocked panes, since they're loaded. Its crew and its lifting gear
  are for the clear carries alone.

"Plan the deliveries" refills each delivery's racks in fitting order, as one change:

- A pane keeps its own rack if that could take it when empty, even if it's blocked there. Any other
  takes the nearest rack with room and a clear route.
- If a pane finds no room that way, but would on empty racks, a new delivery starts at it. If even
  that wouldn't help, it stays unplaced, keeps its letter and starts nothing.
- It never joins deliveries, reorders panes or leaves a loaded pane unplaced.

Sheets are shown, printed and downloaded for all deliveries or for one, and each gives its delivery
and note. "Fit" is always a pane's place in the whole job.

- A rack with panes has a loading sheet, with a small plan of where it stands and which way it faces.
  An empty rack has none, though it's still in the way on its delivery's routes. Each delivery's
  unplaced panes come after its racks.
- With several deliveries, a floor has no sheet for one that has no rack, route or pane there.
- On a drawing that's over 39 m wide or 30 m deep, the whole plan's labels would print at about 5 pt or
  less on A4. So a floor's sheet ends with enlarged parts, at the sample's scale, which are marked on
  the whole plan. They cover that sheet's racks, its routes with their doors and flights, and its
  panes' openings, and a sheet with none of those has no parts. Each is up to 36 × 21 m, overlaps its
  neighbors by 3 m, names its job, floor and delivery, and stays on one page.
- The CSV goes delivery by delivery, and ends with the columns Delivery and Due.

## Sent deliveries

Tick "Sent" once the supplier has a delivery's sheets. Ticking or unticking is one change, and is saved
with the job. New deliveries, the sample and jobs that were saved before there were ticks start
unticked. While a delivery is ticked:

- Its racks keep the panes that are on them, in the same loading order. A change that would alter that
  is refused whole, with a message, and isn't a step for Undo. So a loaded pane can't be resized,
  removed, given another rack, or moved to another delivery or past a pane on its own rack. No pane can
  be added to a rack, even by making room for one that was meant for it. A loaded rack can't be
  removed, and nor can the floor that it stands on.
- Any other change is made as usual, and the routes and crews follow. That includes moving and turning
  its racks, its note, the building, the settings, and which opening a pane goes to.
- A pane that it left unplaced can go with a later delivery, by being given a place there. If there's
  no later one yet, a paste starts one.
- "Place unplaced panes", "Use the nearest racks", "Plan the deliveries" and a paste's own placing leave
  it alone. The three buttons' messages say which deliveries they skipped, and blame the racks only for
  the others' unplaced panes.
- It isn't offered for splitting, or for joining on either side.
- A paste can't replace the schedule. If the last delivery is sent, the pasted panes start a new one,
  with copies of its racks and no note. If that sent one has no panes at all, the new one takes its
  place, since only a job with no panes has an empty delivery.
- Its heading in the fitting order, its loading sheets and its floor sheets say "Sent". The CSV doesn't.
- Another job can still be opened or started. The one that's left keeps its ticks.

## The rules that it keeps

The page works out a plan from the saved job: the loading, the routes and the crews. The proofs are
about that plan, whenever planning finishes. These gaps apply to all the rules below:

- That the job holds what you pasted, typed and drew is only tested. A pane with the wrong size or
  opening is planned as it stands.
- What the screens, the sheets and the CSV show of the plan is only tested.

**Each delivery's loading, routes and crews are what they'd be if it were the whole job.** That's
proved, even where an earlier plan is reused. That a change to a rack leaves the other deliveries
alone is only tested.

**Every pane is in exactly one delivery, and none is fitted before a pane of an earlier one.** It's
proved that the deliveries' panes, one delivery after another, are just the fitting order. It's also
proved that splitting, joining, moving, removing and pasting leave unbroken runs, with none empty
unless the job is. That's checked again on every change, and when a job is opened. Which delivery a
pane joins, and which racks, note and tick are kept, are only tested, against a slow model.

**Until it's unticked, a sent delivery's racks hold the panes that were sent, in the order that was
sent.** Each change is checked for that. The check is proved to refuse just the changes that would put
other marks or sizes on a sent rack, or put them in another order. It doesn't cover the rest of a sent
sheet, such as the delivery's number or a pane's opening. Undo, Redo and opening another job bring back
a whole job with its own ticks, and aren't checked. These are only tested:

- that every other change goes through the check
- that choosing racks, planning the deliveries and pasting skip a sent delivery
- that it isn't offered for splitting or joining

**Every pane is on exactly one rack, or is listed as unplaced.** That's proved in each delivery. It's
proved that each rack has one list for the supplier, that a loaded pane is on its own rack's list once
and on no other, and that an unplaced pane is on none. It's also proved that no rack gets a pane
that's too long for it, too many panes or too much weight, and that a pane is unplaced only if it has
no rack or its rack can't take it. Which reason is given is only tested.

**Choosing racks for you never unloads a pane.** That's checked each time, and the check is proved to
pass only a choice that changes nothing but racks and keeps every loaded pane loaded. That a choice
is always found, and follows "Choosing racks" above, is only tested, against a slow model that tries
every way of loading a small job.

**"Plan the deliveries" never joins deliveries, reorders panes or unloads one.** The first two are
proved, and the third is checked each time, in the same way. Which racks it chooses, and where it
starts deliveries, are only tested, against a slow model.

**No pane is buried behind one that's fitted later.** That's proved of each rack's stack, and of the
supplier's lists. A blocked pane keeps its place there, in front of those that are fitted after it.

**A route is clear only if the pane passes every door and corner.** A search proposes each route,
and it's checked every time, by a check that's proved to accept just the clear ones. These are
proved of each carry that a plan calls clear:

- It starts in front of the pane's own rack, and ends in front of its own opening.
- Each step slides at most one square of the grid, turns one heading on the spot, or goes up or
  down one floor in the middle of one of the job's flights.
- All through each step, the pane keeps its side room, to within a millimeter, from every wall, jamb
  and side of a flight on the floor that it's on. It keeps the same from its delivery's racks, and
  from every door or flight that's too low for it. A rack on a flight counts on both floors.
- The pane counts as a line that's at least as long as the glass. So the glass's own thickness comes
  out of the side room.
- If it's to be lifted by gear, it keeps the gear's room in the same way, where that's larger.
- Nothing stands between its rack and the start of the route, though it gets no side room there.

A planner that called everything blocked would keep those claims too. These are only tested:

- that the search finds a route where there is one, whatever other panes the job has
- that no obstacle is invented, where an upper floor ends, and that flights are closed where they
  overlap. The obstacles are compared with a slow model that reads only the drawing, in the sample
  and in random drawings.
- that each heading points at its true angle. Real glass is placed by trigonometry all along random
  routes, and measured against that slow model.
- the distances, the tightest place, and what's blamed for a blocked route

**No rack is said to be in the way of a pane that the building would stop anyway.** A rack is named
only if the pane would have a clear route with no rack in its path. Otherwise the page names the part
of the building that stops it, and draws the pane there, unless it's too heavy for stairs that it
needs. If several racks, or several low doors and flights, stop it together, the first that it can't
get round is named. That's tested in random buildings, and not proved.

**From end to end, a clear route never has less room than its tightest place,** but for its own rack
as it's lifted off, and its opening's wall and what's behind that as it's set down. That's tested
against a slow model, in the sample and in random buildings, and not proved.

**A crew is the smallest that keeps everyone within the lifting limits,** and lifting gear is called
for only if no crew will do. That's proved of each carry, for its own pane and its job's limits, as
is a pane's weight. The limits for stairs are proved to apply just when a clear route changes
floors, or takes the pane's middle onto a flight. A pane with no clear route goes by the floors of
its rack and its opening.

**No carry is clear if it needs lifting gear on stairs.** That's proved: such a pane's route never
changes floors, or takes its middle onto a flight. It goes by a level route, with the crew or the gear
for the level. It's blocked as too heavy if its opening is on another floor than its rack, or if only
stairs lead there or would give it a clear route. Finding the level route, and giving that reason, are
only tested.

**Moving a wall never opens a way into a room.** Rooms that were apart stay apart, but for the floor
that the wall passes over, and no wall that stays put gains a doorway. That's tested in random
drawings, against a slow model, and not proved.

**Changing the building never changes the schedule's openings.** It's proved that adding, moving,
stretching, turning, resizing or renumbering a part, or adding a floor, changes no pane. Removing a
part or a floor is proved to change nothing about a pane but its rack. That the page's controls make
just those changes is only tested.

**Switching jobs loses none but those past the tenth.** It's proved that the job that's left goes to
the top of the list as it was, unless it's an untouched blank or sample, and that no older copy of it
or of the opened job stays. It's also proved that no other job leaves a list that isn't full. The
limit of ten, the order of the rest, which jobs count as untouched, and that every switch goes that
way, are only tested, against a slow model.

**No change, Undo or Redo overwrites what another tab has saved,** within the limit above. That's
checked at every save, and not proved. It's tested with every kind of change in a tab that's asleep,
and by test/busy_tab.mjs in one that's busy.

**On A4, the labels of a sheet's racks, its panes' openings, and the doors and flights on its routes
print at 5 pt or more,** on the whole plan or on a part. That's tested by measuring sites of several
sizes in Chromium, and not proved. That a part stays on one page was only seen in a PDF.

**Each headed column of a pasted schedule is read, listed as not read, or the reason for a refusal.**
That's tested with random headings, and not proved.

**Undo restores the deliveries, their racks, routes and loading order together.** Only the job is
stored, and the routes and the loading are worked out from it. That's tested, and not proved. The
tests make random runs of changes with the page's own controls, and take them back and forward. After
each step, they compare the saved job with a plain list of versions, and the deliveries, racks, routes
and loading order on show with fresh plans. There are eight short runs, and one long one that has
every kind of change.

## The clearance model

- A pane is carried upright on its long edge, with its length rounded up to 100 mm. It keeps a set
  distance from walls, jambs, stairs and racks, and needs a set extra height under a door. That
  distance is all the room that's allowed for the carriers. A pane that needs lifting gear even on
  the level keeps the gear's room, if that's larger, and its spare room is measured from that. The
  gear's room starts at 300 mm, and so it does in a job that was saved without one.
- Walls are 150 mm thick, square to the sheet, and on a 250 mm grid. Doors are wedged open, and
  their leaves take no room. A door has both its jambs, even where there's no wall beside it, so two
  that overlap narrow each other. Upstairs, only what the walls enclose is floor.
- Stairs are straight flights. A pane has to fit on the flight as it would if level, and needs a
  quarter more height there. Each flight adds 3 m to the walk. A rack on a flight is in the way,
  whichever of its two floors it was put on.
- The search moves 250 mm or turns 11¼° at a time, so it can call a pane blocked that careful hands
  would get through. At the sample's classroom doors it passes 2.2 m, where a 50 mm grid passed 2.7 m.
- A route prefers room to spare over the very shortest line. Distances are one way, and the spare
  room is that of the route as it's drawn.
- The tightest place is wherever the route has the least room to spare, beside or overhead, even
  partway through a step. Headroom counts once the pane or its side room is under a door or a flight.
- Every door and flight on a route has a button. A turn is known by the nearest door or flight, and
  the tightest turn by each has a button too. Any other place is a gap, which is given only if it's
  tighter than all of those. A gap is known by the rack that it's beside, or else by how far the
  pane's middle is from the nearest door, flight or opening. North is up the sheet. A rack that makes
  a door, a flight or a turn tight is named with it.
- Gaps count along the whole route, with two exceptions. While a pane is lifted off, its own rack
  doesn't count. While it's set down, nothing counts that's flush with the face of its opening's
  wall, or wholly behind it. The route starts once the pane is off its rack and has its side room.
- Lifting off lasts until a step has taken the pane's middle more than half its length plus 750 mm
  from where the route starts, which is 1.65 m for a pane of 1.8 m. Setting down reaches as far back
  from where it ends. A door or a flight that's gone through has no exceptions, and nor has a turn.
  One within half the length plus 500 mm of either end is measured as a gap, and not as a turn.

Each change plans again the deliveries that it touches. With one delivery, that took about 0.15 s for
the sample, 0.9 s for 132 panes of 19 widths, and 2.3 s for those on the largest sheet, which is 100 m
square. "Plan the deliveries" took 3 s for 132 such panes on the sample's three racks. Moving a rack
then took 0.4 s, and changing a setting 1.8 s. On the largest sheet, with four floors, those were 18 s,
2.3 s and 11 s.

## The code

site/src/rules/ has the rules, with no state or views. Start at plan.stet, which puts them together
for one delivery, and job_plan.stet, which does that for each. deliveries.stet splits and joins them,
and sent.stet has the check that desk.stet makes for the sent ones. kept_jobs.stet tells one saved job
from another. See loading.stet and clearance.stet for the claims. no_harm.stet states what "clear"
promises, in the terms of fabric.stet and glass.stet, and those three hold only specs and proofs. In
site/src/, desk.stet holds the job and its history, hearing.stet whether the tab is behind with the
others' saves, attention.stet what's chosen, hand.stet the tool and the drag, and crosshair.stet the
keys' pointer. The screens are in site/src/views/. Add any new kind of change to changes.tests, so
that the tests of Undo and of other tabs make it.

The page uses Stet's look, data_table, sortable, zoomable, undo, uploads, icons, dialog, toasts,
tabs, menus and shortcuts. It leaves out extra/panes, since the drawing sizes itself to the window
and the columns stack on a phone, and tooltips, since the tools have words and a line of help.

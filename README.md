# Glass Delivery and Carry Plan

This is a web page for the foreman of a reglazing job. You draw the building, paste in your pane
schedule, and drag the racks of glass to where they'll stand. The page works out how each pane gets
from its rack to its opening, and how many people have to lift it. It then prints loading sheets for
the supplier, so that the next pane to fit is always at the front of its rack, and floor sheets for
the crew.

It has no server, and keeps the job in your browser. It's written in Stet, whose pages are
experimental, and it has been tried only in Chromium.

## Your first job

You need Stet, and Node 22.15 or later. Run this command, and open http://127.0.0.1:8080.

    stet run --watch

The page opens on a sample, which is a two-story school with three racks. One of its panes is too long
for the landing, and one has no rack. This example gives the school a new schedule.

1. Go to **Schedule**, click "Paste a schedule", and paste these lines. The sizes are in millimeters.

   ```
   Mark,Opening,Width,Height,Thickness,Qty
   W1,1,1200,900,6,2
   W2,101,1800,1200,8,1
   W3,10,2800,2000,10.8,1
   ```

2. Leave both boxes ticked, and click "Take 4 panes". Each pane goes on the nearest rack that has room
   and a clear route. The top of the page says that all four are clear, with 115.7 m of carrying.
3. Go to **Plan**, and click a pane in the fitting order. You see its route, and its outline at the
   tightest place. W1/1 and W1/2 each take one person 27.7 m, W2 takes three people 43.8 m, and W3
   takes lifting gear 16.5 m.
4. Go to **Loading sheets**, and click "Print". Rack B is loaded with W2, then W1/2, then W1/1, and
   Rack C has W3. Rack A is empty, so it has no sheet.
5. Go to **Floor sheets**, and click "Print". Each floor has a sheet with its routes and its panes.

Now try dragging a rack on Plan, and see how the walks change. Undo takes back any change. For a
building of your own, choose "Start a blank job" from the **Job** menu, and draw it with the tools on
Plan. Then set your own lifting limits and clearances under **Settings**, since the ones that the page
starts with are examples, and not a safety standard.

## What's proved, and what's only tested

The page works out a plan from the job: the loading, the routes and the crews. Stet proves these things
of that plan, for every job, whenever planning finishes:

- **Every pane is on exactly one rack, or is listed as unplaced.** Each rack has one list for the
  supplier. A loaded pane is on its own rack's list once and on no other, and an unplaced one is on none.
- **No rack is overloaded.** None gets too many panes, too much weight or a pane that's too long for
  it. A pane is unplaced only if it has no rack, or its rack can't take it.
- **No pane is buried behind one that's fitted later,** on a rack or on the supplier's lists.
- **A route is clear only if the pane passes every door and corner.** A search proposes each route,
  and a check that's proved to accept just the clear ones is run on it.
  [What "clear" means](#what-clear-means) gives the details.
- **A crew is the smallest that keeps everyone within the lifting limits,** and lifting gear is called
  for only if no crew will do. No clear carry needs lifting gear on stairs. A pane's weight is proved
  too, and so is when the limits for stairs apply.
- **Every pane is in exactly one delivery,** and none is fitted before a pane of an earlier one. Each
  delivery is planned just as it would be if it were the whole job, even where an earlier plan is reused.

These things are proved of the changes that you make:

- **Splitting, joining, moving, removing and pasting leave each delivery an unbroken run of panes,**
  with none empty unless the job is. That's checked again on every change, and when a job is opened.
- **Changing the building never changes a pane,** except that removing something may change its rack.
- **"Plan the deliveries" never joins deliveries or reorders panes.**
- **Switching jobs puts the job that you leave at the top of the replaced jobs,** as it was, unless it's
  an untouched blank or sample. No older copy of it or of the opened job stays, and no other job leaves
  a list that isn't full. Which jobs count as untouched, and that every switch goes this way, are only
  tested.

These rules are checked each time, as the page runs:

- **Choosing racks for you, or planning the deliveries, never unloads a pane.** The check is proved to
  pass only a choice that keeps every loaded pane loaded, and changes nothing about a pane but its rack.
- **Until it's unticked, a sent delivery's racks hold the panes that were sent, in the order that was
  sent.** The check is proved to refuse just the changes that would put other marks or sizes on those
  racks, or reorder them. Undo, Redo and switching jobs aren't checked, and that every other change
  goes through it is only tested.
- **No change, Undo or Redo overwrites what another tab has saved,** within the limit under
  [Other tabs](#other-tabs). That check is tested, and not proved.

Every other rule is only tested. Above all, that includes these things:

- The job holds what you pasted, typed and drew, and each control makes just its own change. A pane with
  the wrong size or opening is planned as it stands.
- The screens, the sheets and the CSV show the plan as it is, and the printed labels can be read.
- The search finds a route where there is one, whatever other panes the job has, and no obstacle is
  invented. A planner that called every pane blocked would keep all the proofs above.
- Each heading points at its true angle, an upper floor ends where it should, and flights are closed
  where they overlap.
- The distances and the tightest places are right, and so are the reasons given for a pane that's
  blocked or unplaced.
- The racks that are chosen for you, and the deliveries that are started, follow the rules below.
- Moving a wall never opens a way into a room.
- Undo restores the deliveries, their racks, routes and loading order together.

[How it's tested](#how-its-tested) says more.

## The screens

- **Plan** has the drawing and the fitting order. When you drag a rack, the line under the drawing says
  what that blocks, unplaces, clears or adds to the walking in the whole job. Choose a pane to see its
  card, and use the slider there to walk it along its route. Drag the handles in the list to change the
  fitting order. The other tools draw and adjust walls, doors, openings and stairs. If you have no
  mouse, "Point with the keys" gives you a crosshair that works every tool.
- **Schedule** lets you paste panes from a spreadsheet, change them, and choose their racks or have the
  nearest ones chosen. "Plan the deliveries" is here too.
- **Loading sheets** and **Floor sheets** are for printing.
- **Settings** has the lifting limits, the clearances, the job's name and the drawing's size.
- The **Job** menu adds floors, saves and opens files, starts afresh and reopens earlier work.

## Pasting a schedule

Without a line of headings, the columns are in the order below. With one, they can be in any order.
A heading is known if it has one of these words, in capitals or not, and whatever punctuation is
round it. So "Qty:" and "Glass width (mm)" are both known.

| Column | Words |
|-|-|
| Mark | mark, pane, ref, item, id |
| Opening | opening, window |
| Width | width, w |
| Height | height, h |
| Thickness | thickness, thick, t |
| Rack, if you like | rack, stillage |
| Quantity, if you like | quantity, qty, count, pcs |

Each headed column is read, is listed as not read, or is the reason for a refusal.

- A heading with several of those words goes by the last that names a size or a quantity, or else
  by the last that names an opening or a rack. So "Pane width" is a width, and "Opening ref" is
  the opening. A single letter doesn't count where it's joined to others, as in "W/m²K".
- A width, height or thickness is refused if its heading has "opening" or "window", and so is a
  thickness with "unit" or "overall", since those are larger than the glass. A heading that also has
  "glass" is read.
- If two headings could each be the same column, the paste is refused until one is renamed or
  removed.
- A column whose heading isn't known is left out, and the page lists it before the panes are taken.
  One with no heading is listed by its number.
- A line with more cells than there are headings is refused, and so is a size that's headed as
  centimeters or inches.
- A quoted cell may run over several lines, but not if it has the separator in it too, since that
  could hide a pane.
- A line with no sizes can be taken for headings, so check the count of panes.

## Drawing the building

Walls are 150 mm thick, square to the sheet, and on a 250 mm grid. Doors are wedged open, and their
leaves take no room. A door has both its jambs, even where there's no wall beside it, so two that
overlap narrow each other. Stairs are straight flights. The drawing has these limits:

- Upstairs, the floor is just what the walls enclose, and all of it. So a courtyard or a void needs a
  wall round it, with no door.
- Flights stay closed where they overlap, and the page says so. Draw them side by side.
- A wall under or over a flight's far half still blocks panes that reach it from the flight's middle,
  so leave it out. To close a flight, draw a wall across its foot on the lower floor.

Changing an opening's number changes no pane. The panes for the old number have no opening, and count
as blocked, until one has it again.

### Moving a wall

A wall that's moved takes along its doors and openings, and the ends of the walls that are square to
it and end on it. Walls that met stay joined: none is cut back from another that it meets, and a new
piece of wall closes any gap that's left. All of that is one change.

- Rooms that were apart stay apart, and no wall that stays put gains a doorway. But the floor that the
  wall passes over goes to the room that grows, along with any other door that's there.
- No wall can be shortened past a door or an opening that's in it, so move or remove that first. A
  moved wall likewise stops at one that's in a wall whose end it's taking along.
- It also stops 250 mm short of lying where one of its own doors would go through another wall.
- A move removes no wall. One that would be cut back to nothing is left whole, so use Undo to take back
  a move that added a piece.
- Stretching or removing a wall closes no gap.

## Choosing racks

"Place unplaced panes" moves nothing that's loaded. "Use the nearest racks" chooses afresh:

- In fitting order, each pane goes to the nearest rack that has room and a clear route, so far as
  that leaves a place for every later pane that was loaded. Those may have to change racks for it.
- A loaded pane that can't have such a rack keeps its own, even though it's blocked there. An
  unplaced one is left with no rack.
- The search for the later panes' places gives up after 500 dead ends. So where many racks are nearly
  full, a pane may go further than it strictly had to, or stay unplaced if it was.

Both buttons work within each delivery, and move no pane to another. A blocked pane keeps its place on
its rack, in front of those that are fitted after it.

## Deliveries

Deliveries are numbered from 1, and each is an unbroken run of the fitting order. Each has its own
racks and a "Due" note, and they share the building and the settings. The sample has one delivery,
and so has a job that was saved before there were any.

The drawing on Plan shows one delivery, and choosing a pane shows its own. The table at the foot has
each one's note, "Sent" box and summary. Picking a delivery, there or above the drawing, scrolls the
fitting order to its heading.

- "Start a delivery here", on a pane's card, splits before any pane but a delivery's first. The new
  delivery gets copies of the racks, and no note. The pane's row stays in view.
- "Join to the one before", in the table, keeps the earlier one's racks and note. Panes keep their rack
  letters, and any that no longer fit are unplaced.
- A pane that's moved joins the delivery of the pane whose place it takes, and keeps its letter.
- A delivery that loses its last pane goes, with its racks and note, unless it's the only one.
- Pasted panes join the last delivery. Replacing the schedule leaves only the first.
- Adding, moving, turning, resizing or removing a rack changes its own delivery alone. A new rack gets
  the first letter that's free in its delivery.
- A summary's weight includes the blocked panes, since they're loaded. Its crew and its lifting gear
  are for the clear carries alone.

"Plan the deliveries" refills each delivery's racks in fitting order, as one change:

- A pane keeps its own rack if that could take it when empty, even if it's blocked there. Any other
  takes the nearest rack with room and a clear route.
- If a pane finds no room that way, but would on empty racks, a new delivery starts at it. If even
  that wouldn't help, it stays unplaced, keeps its letter and starts nothing.

### Sent deliveries

Tick "Sent" once the supplier has a delivery's sheets. Ticking or unticking is one change, and is saved
with the job. New deliveries, the sample and jobs that were saved before there were ticks start
unticked. While a delivery is ticked, these rules come ahead of those above:

- Its racks keep the panes that are on them, in the same loading order. A change that would alter that
  is refused whole, with a message, and isn't a step for Undo. So a loaded pane can't be resized,
  removed, given another rack, or moved to another delivery or past a pane on its own rack. No pane can
  be added to a rack, even by making room for one that was meant for it. A loaded rack can't be
  removed, and nor can the floor that it stands on.
- Any other change is made as usual, and the routes and crews follow. That includes moving and turning
  its racks, its note, the building and the settings. So the rest of a sent sheet can still change,
  such as the delivery's number or which opening a pane goes to.
- A pane that it left unplaced can go with a later delivery, by being given a place there. If there's
  no later one yet, a paste starts one.
- "Place unplaced panes", "Use the nearest racks", "Plan the deliveries" and a paste's own placing leave
  it alone. The three buttons' messages say which deliveries they skipped, and blame the racks only for
  the others' unplaced panes.
- It isn't offered for splitting, or for joining on either side.
- A paste can't replace the schedule. If the last delivery is sent, the pasted panes start a new one,
  with copies of its racks and no note. If that sent one has no panes at all, the new one takes its
  place, since only a job with no panes has an empty delivery.
- Its heading in the fitting order, its loading sheets and its floor sheets say "Sent". The CSV doesn't.
- Undo, Redo and opening or starting another job aren't refused, since each brings a whole job with its
  own ticks. The job that's left keeps its ticks too.

## The sheets

Sheets are shown, printed and downloaded for all deliveries or for one, and each gives its delivery
and note. "Fit" is always a pane's place in the whole job.

- A rack with panes has a loading sheet, with a small plan of where it stands and which way it faces.
  An empty rack has none, though it's still in the way on its delivery's routes. Each delivery's
  unplaced panes come after its racks.
- The loading order also downloads as CSV, in UTF-8 with the byte-order mark that Excel needs. It goes
  delivery by delivery, and ends with the columns Delivery and Due.
- With several deliveries, a floor has no sheet for one that has no rack, route or pane there.
- On A4, the labels of a floor sheet's racks, its panes' openings, and the doors and flights on its
  routes print at 5 pt or more. On a drawing that's over 39 m wide or 30 m deep, the whole plan is too
  small for that. So the sheet ends with enlarged parts, at the sample's scale, which are marked on the
  whole plan. They cover those things and the routes, and a sheet with none of them has no parts. Each
  is up to 36 × 21 m, overlaps its neighbors by 3 m, names its job, floor and delivery, and stays on
  one page.

## Saving, Undo and switching jobs

Each change is saved in the browser, though a browser that's killed may lose the last minute's changes.
Only the job is stored, and the routes and the loading are worked out from it. Undo goes back 200
changes, and is cleared by a reload or by a change in another tab.

When you leave a job for another, even by Undo or Redo, it joins the replaced jobs. The Job menu can
reopen the last ten of those. Each is offered once, as it was left, with the latest first.

- An untouched blank job or sample isn't listed.
- Jobs with the same name are different jobs, and opening a file always makes another.
- If the browser has no room to keep a job that's left, the page says so.

### Other tabs

Every tab has the same job. If another has saved since this one last heard, a change, Undo or Redo is
refused, with a message, and the newer job is shown. A refused paste keeps its text. A tab that has
been busy shows its change first, and saves it or takes it back a moment later, once it has heard from
the others.

There's one limit. If two tabs save within about 150 milliseconds of each other, one of the two changes
may be lost.

## Routes and clearance

A pane is carried upright on its long edge, with its length rounded up to 100 mm. It keeps a set
distance from walls, jambs, stairs and racks, which is its side room, and needs a set extra height
under a door. The side room is all that's allowed for the carriers.

- A pane that needs lifting gear even on the level keeps the gear's room, if that's larger, and its
  spare room is measured from that. The gear's room starts at 300 mm, and so it does in a job that was
  saved without one.
- A pane has to fit on a flight as it would if level, and needs a quarter more height there. Each flight
  adds 3 m to the walk. A rack on a flight is in the way, whichever of its two floors it was put on.
- The search moves 250 mm or turns 11¼° at a time, so it can call a pane blocked that careful hands
  would get through. At the sample's classroom doors it passes 2.2 m, where a 50 mm grid passed 2.7 m.
- A route prefers room to spare over the very shortest line. Distances are one way, and the spare
  room is that of the route as it's drawn.

### What "clear" means

These are proved of each carry that a plan calls clear:

- It starts in front of the pane's own rack, and ends in front of its own opening.
- Each step slides at most one square of the grid, turns one heading on the spot, or goes up or
  down one floor in the middle of one of the job's flights.
- All through each step, the pane keeps its side room, to within a millimeter, from every wall, jamb
  and side of a flight on the floor that it's on. It keeps the same from its delivery's racks, and
  from every door or flight that's too low for it. A rack on a flight counts on both floors.
- The pane counts as a line that's at least as long as the glass. So the glass's own thickness comes
  out of the side room.
- If it's to be lifted by gear, it keeps the gear's room in the same way, where that's larger.
- Nothing stands between its rack and the start of the route, though it gets no side room there.

### Stairs and crews

The lifting limits for stairs apply just when a clear route changes floors, or takes the pane's middle
onto a flight. A pane with no clear route goes by the floors of its rack and its opening.

A pane that would need lifting gear on stairs goes by a level route, with the crew or the gear for the
level. It's blocked as too heavy if its opening is on another floor than its rack, or if only stairs
lead there or would give it a clear route.

### What's blamed for a blocked pane

A rack is said to be in the way only if the pane would have a clear route with no rack in its path.
Otherwise the page names the part of the building that stops it, and draws the pane there, unless it's
too heavy for stairs that it needs. If several racks, or several low doors and flights, stop it
together, the first that it can't get round is named.

### The tightest place

The tightest place is wherever the route has the least room to spare, beside or overhead, even partway
through a step. Headroom counts once the pane or its side room is under a door or a flight.

- From end to end, a clear route never has less room than its tightest place, with two exceptions.
  While a pane is lifted off, its own rack doesn't count. While it's set down, nothing counts that's
  flush with the face of its opening's wall, or wholly behind it. The route starts once the pane is off
  its rack and has its side room.
- Lifting off lasts until a step has taken the pane's middle more than half its length plus 750 mm
  from where the route starts, which is 1.65 m for a pane of 1.8 m. Setting down reaches as far back
  from where it ends. A door or a flight that's gone through has no exceptions, and nor has a turn.
  One within half the length plus 500 mm of either end is measured as a gap, and not as a turn.
- Every door and flight on a route has a button. A turn is known by the nearest door or flight, and
  the tightest turn by each has a button too. Any other place is a gap, which is given only if it's
  tighter than all of those. A gap is known by the rack that it's beside, or else by how far the
  pane's middle is from the nearest door, flight or opening. North is up the sheet. A rack that makes
  a door, a flight or a turn tight is named with it.

## How long it takes

Each change plans again the deliveries that it touches. They're planned apart, so a change to the
building or the settings takes longer with more of them.

With one delivery, planning took about 0.15 s for the sample, 0.9 s for 132 panes of 19 widths, and
2.3 s for those on the largest sheet, which is 100 m square. "Plan the deliveries" took 3 s for 132 such
panes on the sample's three racks. Moving a rack then took 0.4 s, and changing a setting 1.8 s. On the
largest sheet, with four floors, those were 18 s, 2.3 s and 11 s.

## The code

    stet prove          # proves the claims
    stet test           # runs the tests, some of which need Chromium. --scripts adds test/
    stet release        # writes the site to site/dist

site/src/rules/ has the rules, with no state or views. Start at plan.stet, which plans one delivery,
and job_plan.stet, which does that for each.

| To see | Read, in site/src/rules/ |
|-|-|
| What a job holds, and how it's stored | job.stet, job_file.stet and job_versions.stet |
| The loading, the crews and the clear routes, with their claims | loading.stet, lifting.stet and clearance.stet |
| What "clear" promises, in specs and proofs alone | no_harm.stet, in the terms of fabric.stet and glass.stet |
| How a route is found or blamed, and measured | router.stet, distance.stet and pinches.stet |
| The changes to the drawing | editing.stet and walls.stet |
| The changes to the panes and deliveries | schedule.stet, allotting.stet, deliveries.stet and sent.stet |

site/src/ has the page's state, and site/src/views/ has the screens.

| File | Its job |
|-|-|
| desk.stet | It gives the screens the open job and its plan, and every change goes through it. |
| planning.stet, draft.stet | They hold the latest job's plan, and what a drag would make of both. |
| history.stet | It holds the steps for Undo, and what the last change did. |
| saving.stet, hearing.stet | They save the job, once the tab has heard of the other tabs' saves. |
| switching.stet, replaced_jobs.stet | They open another job, and list the ones that were left. |
| attention.stet, hand.stet, crosshair.stet | They hold what's chosen, the tool and its drag, and the keys' pointer. |

The code keeps these things apart:

- A `Job` may have several deliveries. A `DeliveryJob` has just one, and beside a whole job it's called
  `alone`. A `DeliveryPlan` is its plan and its number, and is called `planned`.
- A delivery's id lasts, its position counts from 0, and its number is what the page shows. A pane's
  `turn` is its position in the fitting order.
- A `Part` is something that's drawn. What a sheet calls an enlarged part is an `area`.
- A `JobVersion` is a job at one time, with the id that lasts through its changes.

The page uses Stet's look, data_table, sortable, zoomable, undo, uploads, icons, dialog, toasts,
tabs, menus and shortcuts. It leaves out extra/panes, since the drawing sizes itself to the window
and the columns stack on a phone, and tooltips, since the tools have words and a line of help.

### How it's tested

The page tests share the helpers in visits.tests and sheet_reading.tests, and app.tests runs the example
above. Add any new kind of change to changes.tests, so that the tests of Undo and of other tabs make it.

- Slow models check the obstacles and the tightest places, in the sample and in random drawings. Real
  glass is placed by trigonometry all along random routes, and measured against the model's obstacles.
- Other slow models check moved walls, the racks that are chosen, where deliveries start, which racks,
  notes and ticks they keep, and the list of replaced jobs. The one for racks tries every way of
  loading a small job.
- What's blamed is tested in random buildings, and a paste with random headings.
- The tests of Undo make random runs of changes with the page's own controls, and take them back and
  forward. After each step, they compare the saved job with a plain list of versions, and what's on show
  with fresh plans. There are eight short runs, and one long one that has every kind of change.
- other_tabs.tests has the tests of two tabs, and makes every kind of change in one that's asleep.
  test/busy_tab.mjs tests one that's busy.
- Printed labels are measured in Chromium, on sites of several sizes. That an enlarged part stays on
  one page was only seen in a PDF.

# Clear Views Before and After

An imagery catalog for volunteer mappers. A scene that's listed as mostly clear can still have its only cloud over the flooded village, so this page ranks scenes by the cloud-free ground that they show inside the area that matters. The landscape, the satellites and the weather are all made up.

It's a web page with no server, written in Stet. Stet's pages are experimental, and this one has only been tried in Chromium.

    stet run --watch    # serves it at http://127.0.0.1:8080, and needs Node 22.15 or later
    stet test           # the page's tests need Chromium
    stet prove
    stet release        # writes the site to site/dist

## Using it

1. **Outline an area.** Draw one, drag the corners of the one that's there, or choose a place. With a keyboard, Tab to a corner: the arrows move it, Enter adds another, and Delete removes it. The **solid yellow line** goes round the outlined area, which is just the ground that's counted, and the rest is dimmed. Clouds outside the outlined area make no difference. The **thin dashed line** between your corners is a guide, which chooses the cells.
2. **Enter the date of the disaster,** and filter the scenes by sharpness, age and permission to trace.
3. **Choose a pair.** Turn on "Villages first" if it's the houses that you need to see. Slide the divider across the map to compare before with after. Holes are hatched in the color of the side that hides them.
4. **Fill the holes** with the suggested scenes. If some can't be filled, the page names each filter that would help by itself, or else several that would together.
5. **Hand out the tasks.** Each is some ground in one square, with the two scenes to open for it. Point at one to light its ground, open it to see it on the map, or download them all, each with its link.

Click a scene in the timeline or the table to see it by itself. Changes can be undone, the address keeps your work as a link, and the scenes in use can be downloaded as CSV.

## Villages first

**Your villages** are those whose center lies in a cell of your area. A village's ground is the area's cells whose centers are within its radius. A pair's village ground is as much of your villages' ground as is clear in both of its scenes.

- Where the outline cuts through a village, only the part inside counts, for the order and for the share. So "Villages 100%" then means all of that part. To count the whole village, outline all of it.
- Each of the best pairs says what share of your villages' ground that is, as in "Villages 84%", whether the switch is on or off. It's rounded like the other shares. Several villages have one share, of all their cells together. With no village, no share is shown.
- With "Villages first" on, the pairs with the most village ground come first. Ties keep the usual order: the most ground, then the sharper, then the closer in time.
- The first pair is still the best pair, so it's in use when you've chosen no scenes, or none of yours passes the filters. The headline, the suggestions and the tasks follow from the scenes in use. The switch has no say in a stand-in, or in the table of single scenes.
- The switch is off at first, and in older links. It can be undone, is kept in the address and in the tasks' links, and survives a new outline or landscape.

These must always hold:

- With the switch on or off, the same pairs are listed, each with the same figures.
- With the switch off, or with no village of yours, the pairs are in the usual order.
- The switch never drops a scene that you chose.
- Clouds outside the outlined area have no effect on the ranking, even if they're over one of your villages.

Where the ticket was silent:

- The switch stays in the panel, and can be turned, when there's no village or no pair.
- Like any change that can be undone, turning it closes an open task.

## Mapping tasks

The map is cut into squares of 1, 2 or 4 km from its north-west corner. Columns are lettered from A in the west, and rows numbered from 1 in the north. The size starts at 2 km, as do older links. It can be undone, is kept in the address, and survives a new outline or landscape.

A task is some of one square's comparable cells, with one before and one after scene from those in use.

- In each square, the pair that shows the most cells not yet handed out takes all of those cells as a task. That repeats until no comparable cell is left. No task is empty.
- Pairs whose scenes can both be traced go first, for as long as any shows a cell that's left. A task on any other pair is marked **Look only**.
- A tie goes to the sharper pair, then the one that's closer in time, then by the catalog's order of the before scene, and then of the after scene.
- A square's tasks are named in the order made: H3-1, H3-2. Squares are listed row by row, west to east.

These must always hold:

- Every comparable cell is in exactly one task, and no other cell is in any, so the tasks add up to the headline's ground.
- All of a task's ground is in its square, and clear in both of its scenes.
- Ground that two scenes in use would let you trace is never in a look-only task.

On the page:

- The "Mapping tasks" panel lists the tasks and adds them up, and each scene in use says how many need it. "Show tasks" draws the squares that have any, named where there's room.
- Opening a task zooms to its square, shows only its two scenes, and picks out its ground. That changes no choice or figure, and is no step to undo. Back closes it and shows the whole map. It also closes on drawing, looking at a scene by itself, Undo, Redo, or any change that can be undone.
- The address holds the open task. A link to a task that its choices don't give opens with those choices, no task open and no message.
- "Download the tasks" saves them all, in order, as tasks-DATE.csv, where DATE is the disaster's. Its columns are `task,before,before_taken,after,after_taken,hectares,can_trace,link`.

Where the ticket was silent:

- An open task's ground is inside a wide **violet line**, and the rest is darkened. The hatching and the legend are still those of all the scenes in use.
- The divider starts in the middle of the task's square, and is back where it was once the task closes. The zoom stops at the map's usual limit, so a 1 km square is about a third of the frame's height.
- Escape closes a task, as Back does. However it closes, the whole map is shown, unless a corner is being dragged. Opening one sets an unfinished outline aside.
- While a task is open, Tab skips the outline's corners, so the task's ground stays in sight on the way to its divider. Close the task to reach them.
- On a wide screen, the map stays in view as you scroll down to the tasks. A task that has the keyboard's focus is lit too.
- On a narrow map, 1 km squares are only named once you zoom in. "Show tasks" isn't kept in the address.

## The controls

These must always hold:

- A corner that you drag follows your pointer. The map stays still under it unless you scroll or zoom, so the same drag gives the same outline however far the page is scrolled.
- What you open is what you pressed, and you can see its heading. An open task's ground stays in sight on your way to its divider.
- An unfinished outline is only lost by a reload, or when you mean to give it up.

In detail:

- Opening a task or a scene scrolls the page until its whole heading is in the window, with the top of the map under it. That goes for a task's link too, though a reload keeps your place in the page.
- A press on any part of a dot that shows in the timeline, or on its ring, opens that scene, and the tip there names it. So does a near miss of a dot that stands alone.
- A double click does what one click does on the drawing's button, whichever label it has, and on a suggestion's "Add".

## Where the brief was silent

- **A scene from the day of the disaster is on neither side,** since it could show the ground in either state.
- Cells are 200 m across. One is in the area if its center is inside the dashed guide. It's clear in a scene only if all of it is inside the scene and out of the cloud. A cloud's shadow doesn't hide it.
- The solid line and the dimming follow the outer edges of those cells, round every piece and every gap, and keep up with a drag. An outline that holds no cell shows only its guide and handles, on a map that's all dimmed.
- Age is counted from the disaster, with a limit of up to 180 days on each side.
- Pairs that show the same amount of ground are ordered by sharpness, and then by how close in time their scenes are.
- Single scenes that show the same amount stay in the catalog's order, which is that of the numbers in their names. "Listed as clear" is about the whole scene, so it only orders the table if you sort by that column.
- Each suggestion is the one that gains the most ground for each scene that it adds. That needn't be the shortest way to fill every hole.
- If no filter would help by itself, but several together would, there's one tip, which loosens each of them as far as it goes and is one step to undo. It has the fewest filters. Among such sets it prefers, in turn, to leave tracing alone, to make the most ground fillable, to leave sharpness alone, and to leave the days after alone.
- Scenes that you've chosen stay chosen as you move a corner or a filter, and stop counting while a filter shuts them out. Adding or removing a scene keeps any that are shut out at the time. Choosing a pair, or a new outline, starts afresh.
- If chosen scenes pass the filters on just one side, they stay in use, and one scene **stands in** on the other. It's the usable scene that makes the most ground comparable with them, even if that's none. A tie goes to the sharper, then the one nearer the disaster, then the catalog's order. If that side has no usable scene, nothing is in use, and your choices are kept. If no chosen scene passes on either side, the best pair takes over.
- A stand-in gives way when a chosen scene on its side passes again. Adding or removing a scene makes the stand-in, or the best pair, chosen.
- An unfinished outline is kept until you finish it or give up, by Escape or "Stop drawing". If anything else interrupts it, "Keep drawing" goes back to it. While you draw, Undo takes back a corner.
- The address follows the page within a moment, even after a damaged link. An address with no link opens the example.
- Percentages round down, so 100% means that there are no holes.
- The date can be from 2000 to 2099. The flood comes on that day, and the scenes repeat every 365 days, so there are always some on both sides.

## Limits

- A later suggestion may leave an earlier scene spare. It stays in use until you remove it.
- In a wide but short window, the map stays in view as you scroll, so the foot of the timeline only shows once you reach the end of the panels beside it.
- On a phone held sideways, part of an open task's ground scrolls out of sight while the focus is on the zoom's buttons or the switches under the map.
- Where dots overlap in the timeline, the one on top wins, which is the later scene. One that's wholly covered can still be opened by the keys, or from the table.
- While you hold a corner, the panels keep the room that they had. If they grow, the foot of the last one is cut off until you let go.
- A reload forgets an unfinished outline, since the address only holds finished ones.
- A reload forgets the steps that could be undone.
- A zoomed map can't be dragged while you're drawing.

## The rules, and what's proved

These are proved for every catalog, area, date and choice of filters. A **usable** scene is one that passes the filters. The files are in site/src/rules, unless a folder is given.

| Rule | Where |
|-|-|
| A cell is comparable if, and only if, it's clear in two of the scenes in use: one from before the disaster, and one from after. | promises.stet, coverage.stet |
| A scene is usable just when it meets the limits on sharpness, age and tracing, and isn't from the day of the disaster. The reason given for leaving one out is true of it. While tracing is required, each cell that counts can be traced on both sides. | scene.stet, promises.stet |
| No cell counts twice. The area lists each cell once, the total is a count of those cells, and a scene that only overlaps what its side already shows adds nothing. Adding a scene never lowers the total. | area.stet, coverage.stet |
| The solid line is made of just those cell edges that have the area on one side only. The same goes for an open task's line. Drawing those edges, and the dimming, are only tested. | border.stet |
| Clouds outside the outlined area have no effect on the ranking of pairs or of single scenes, even in a tie, or with villages first. Nor do they affect the suggestions. | ranking.stet, singles.stet, survey.stet |
| Each pair's score is the number of the area's cells that are clear in both of its scenes. Every pair that has any is listed. The usual order is by score, then sharpness, then closeness in time. | ranking.stet |
| Your villages' ground is just the area's cells that belong to a village whose center is in the area, each counted once. A pair's village ground is how many of those are clear in both of its scenes. | villages.stet, ranking.stet |
| With "Villages first" on or off, the same pairs are listed, with the same figures. With it off, or with no village ground, they're in the usual order. With it on, the most village ground comes first, and ties keep the usual order. No usable pair then shows more of the villages than the first. | ranking.stet |
| Given the same choices, the same chosen scenes are in use with the switch on as with it off. That turning it leaves your choices alone is only tested. | promises.stet |
| Each single scene is ranked once, by the number of the area's cells that are clear in it, with ties in the catalog's order. | singles.stet |
| Every scene in use is usable, whatever you chose. If you chose usable scenes on both sides, just those are in use. If on one side only, the best stand-in joins them, and if there's none, nothing is in use. If on neither side, the best pair is used, if there is one. | promises.stet, plan.stet |
| Whenever any scene is in use, so is every chosen scene that passes the filters. | promises.stet, plan.stet |
| Adding or removing a scene never drops a chosen scene that a filter is shutting out. | plan.stet |
| A suggestion names one or two scenes that pass the filters, and that are neither in use nor in an earlier suggestion. Once those above it are taken, it gains some ground, and exactly as much as it says. The suggestions end just when no usable scenes could fill another hole. | promises.stet, suggestions.stet |
| There's a tip whenever any setting of the filters, up to 10 m and 180 days, could fill more ground. Each filter that would help by itself gets one. A tip for several filters is the only tip, and is the best by the order under "Where the brief was silent". A tip changes no filters but its own. Its gain is exactly how much more ground could be compared if every usable scene were taken. | advice.stet |
| Every comparable cell is in exactly one task, and no other cell is in any. The tasks' cells add up to the number that are comparable. Making them always ends, and never panics. | handout.stet |
| No task is empty. All of its ground is in its square, which is of the chosen size, and is clear in both of its scenes. Those are in use, with one from before the disaster and one from after. | handout.stet, squares.stet, promises.stet |
| A task is look only just when one of its scenes forbids tracing. Ground that two scenes in use would let you trace is never in such a task. | handout.stet, promises.stet |
| When a square is divided, each task goes to the best pair by the order under "Mapping tasks", and has all the remaining ground that this pair shows. That every scene in use is considered for each square is only tested. Squares are listed row by row, and each one's tasks are numbered from 1. | handout.stet |
| Whatever date you enter, the catalog has the same scenes. Only their dates change, each by a multiple of 365 days, to within 182 days of the disaster. | world/archive.stet |
| A share of your area, or of your villages' ground, is written as "100%" only if it's all of that ground. From 1% up, it's rounded down. | views/words.stet |

**Where the proofs stop.** Each is about the answer to one calculation, and says nothing if that calculation crashes. They take as given which cells a scene shows clearly, which a village covers, and which an outline encloses. They count days by Stet's own calendar. No proof covers how the page passes one answer to the next (desk.stet), or what it draws or downloads. In particular, the table sorts the ranked scenes again, and it's only tested that this leaves their ties alone.

**Checked as the page runs:** that the best pair which is offered to take over comes from the usable scenes.

**Only tested:**

- which cells an outline encloses, and how a scene's outline and clouds become its mask
- which cells are within a village's radius, and which holds its center
- the "Listed as clear" percentage, and turning counts of cells into km² or hectares
- that pairs which tie in every way are in the catalog's order
- that no pair, and no scene in use, is listed twice
- that each suggestion gains the most for each scene that it adds, and names no scene that it doesn't need
- that a tip's words name just its own filters
- how a square's or a task's name is written, and that a link opens its task
- when an open task closes
- which listing is called misleading
- all that the page shows and does. Page tests compare it with a plain model (site/src/testing/model.tests), which works out the scenes' dates for itself. They read back:
  - the figures and hatched cells, and the pairs on leap days and at both ends of the range of dates
  - the ground inside the solid line as it's drawn, and outside the dimming, for outlines with pieces, with gaps and drawn at random, and during a drag
  - the villages' shares and the pairs' order, with the switch on and off, for no village, one, six, and one that the outline cuts through
  - every row of the table, for an area with many ties
  - the scenes in use, their permissions and the download, with chosen scenes shut out for each reason
  - every task, the totals and the download, on the example and on the whole map with twelve scenes chosen
  - the squares that are drawn, the ground that's lit or picked out, and the zoom to a square
  - the pairs, the holes, the suggestions, the scenes in use, the tasks and both downloads after each step of two long sessions (site/src/desk.tests)

The rules under "The controls" are only tested too, in windows from a small phone's to a large screen's. Tests drag corners to random points at many scrolls, open tasks and scenes in every way, point at the middle and the edges of every dot, press the drawing's button twice by mouse and by touch, and tab to and from the divider for each of the example's tasks.

Page tests also sample the pictures' pixels, and try drawing, every button in the middle of a drawing, a long tip on a phone, the switch by keys and by touch, interrupted drags, two fingers, the keys on a zoomed map, undo and links. After every event in any of them, `tested claim`s check that the scenes in use, if there are any, pass the filters and include every chosen scene that does, that the tasks add up to the headline's ground (desk.stet), and that the address opens what the page shows or is about to be written (sharing.stet).

## The code

| In site/src | What's there |
|-|-|
| rules/ | The rules and their claims, with no vars or views |
| world/ | The made-up landscape, weather and scenes |
| paint/ | The pictures of them, on canvases |
| desk.stet, outlining.stet, sharing.stet | The state: the open mission and task, the outline that's being edited, and the address |
| views/ | The page's parts, with their styles and page tests |

It uses Stet's look and icons, extra/zoomable, extra/data_table, extra/undo, and the widgets for menus, dialogs, toasts, tooltips and shortcuts. These parts were left out:

- **extra/panes.** The map's divider uncovers one picture over another, and resizes nothing.
- **widgets/range_slider.** Its two thumbs can cross the middle, and each limit on age has to stay on its own side of the disaster.
- **widgets/tabs.** The ranking and the suggestions are meant to be seen together.
- **extra/data_table, for the pairs.** They're a short list of choices in a fixed order, and not a table to sort.
- **extra/data_table's footer, for the tasks.** Their panel is narrow, so it has just the buttons for paging.

# Clear Views Before and After

This page helps someone who coordinates volunteer mappers to choose satellite scenes of a disaster. A scene that's listed as mostly clear can still have its only cloud over the flooded village. So the page ranks scenes by the cloud-free ground that they show inside the area that matters, suggests more to fill the holes, and divides the ground into tasks to hand out. The landscape, the satellites and the weather are all made up.

## Running it

It's a web page with no server, written in Stet. Stet's pages are experimental, and this one has only been tried in Chromium.

    stet run --watch    # serves it at http://127.0.0.1:8080, and needs Node 22.15 or later
    stet test           # runs the tests, which need Chromium
    stet prove          # proves the rules that are marked as proved below
    stet release        # writes the site to site/dist

## An example

1. **Open the page.** It has an area outlined round the village of Fenbeck, and a flood on September 14, 2026. For your own work, you would draw an outline or choose a place, enter the date, and set the filters.
2. **Look at the best pair,** which is Plover 157 from before and Heron 174 from after. The headline says that 85% of the area can be compared, which is 30.68 km² of 35.84 km². Slide the divider across the map to compare the two. The holes are hatched in the color of the side that hides them.
3. **Press "Add" beside Heron 176,** under "Fill the holes". That gains 3.28 km², and the headline rises to 94%.
4. **Press "Add 3"** to take the other three suggestions, which are Plover 159, Heron 175 and Heron 160. The headline reaches 100%, and the panel says that there are no holes.
5. **Open H3-1,** under "Mapping tasks", where there are now 20 tasks in 16 squares. The map shows that task's 3.36 km², on Plover 157 and Heron 174. Press "Back".
6. **Press "Download the tasks".** That saves tasks-2026-09-14.csv, in which each of the 20 tasks has a link to send to a volunteer. It begins like this, with the link cut short:

       task,before,before_taken,after,after_taken,hectares,can_trace,link
       G2-1,Plover 157,2026-07-19,Heron 174,2026-09-16,76,yes,http://127.0.0.1:8080/#eyJ…

## The rules

The rules that must always hold come first under each subject, and begin with **Always**. A rule is proved if it ends by naming the files that prove it, which are in site/src/rules unless a folder is given. Every other rule is only tested.

### The area

- **Always:** Clouds outside the area have no effect on the ranking of pairs or of single scenes, or on the suggestions. That's so even in a tie, or if they're over one of your villages. *Proved in ranking.stet, singles.stet and survey.stet.*
- The map is made of cells 200 m across. The area is the cells whose centers are inside the thin dashed guide that joins your corners.
- The solid yellow line is made of just those cell edges that have the area on one side only, so it goes round every piece and every gap. The same goes for the line round an open task's ground. *Proved in border.stet, though drawing them is only tested.*
- The rest of the map is dimmed, and the line and the dimming keep up with a drag. An outline that holds no cell shows only its guide and its handles, on a map that's all dimmed.

### Scenes and filters

- A scene is **usable** just when it meets the limits on sharpness, age and tracing. Age is counted from the disaster, up to 180 days on each side. A scene from the day itself is never usable, since it could show the ground in either state. The reason given for leaving a scene out is true of it. *Proved in scene.stet.*
- A cell is **clear** in a scene only if all of it is inside the scene and out of the cloud. A cloud's shadow doesn't hide it.
- The date can be from 2000 to 2099, and the flood comes on that day. There are always scenes on both sides of it.
- Whatever the date, the catalog has the same scenes. Only their dates change, each by a multiple of 365 days, to within 182 days of the disaster. *Proved in site/src/world/archive.stet.*

### The ground that counts

- **Always:** A cell is **comparable** if, and only if, it's clear in two of the scenes in use, one from before the disaster and one from after. *Proved in promises.stet and coverage.stet.*
- **Always:** No cell counts twice. A scene that only overlaps what its side already shows adds nothing, and adding a scene never lowers the total. *Proved in area.stet and coverage.stet.*
- While tracing is required, each comparable cell can be traced on both sides. *Proved in promises.stet.*
- A share of your area, or of your villages' ground, is written as "100%" only if it's all of that ground. From 1% up, it's rounded down. *Proved in site/src/views/words.stet.*

### The ranking

- A pair's score is the number of the area's cells that are clear in both of its scenes, and every usable pair that has any is listed. The **usual order** is by score, then sharpness, then closeness in time. *Proved in ranking.stet.*
- Pairs that tie in every way are in the catalog's order, which is that of the numbers in the scenes' names. The first pair in the list is the **best pair**.
- Each single scene is ranked once, by the number of the area's cells that are clear in it, with ties in the catalog's order. *Proved in singles.stet.*
- "Listed as clear" is about the whole scene, so it only orders the table if you sort by that column.

### Villages

- **Always:** With "Villages first" on or off, the same pairs are listed, each with the same figures. With it off, or with no village of yours, they're in the usual order. *Proved in ranking.stet.*
- **Always:** The switch never drops a scene that you chose. *Proved in promises.stet for the same choices. That turning it leaves your choices alone is only tested.*
- **Your villages** are those whose center lies in a cell of the area. Their ground is the area's cells that belong to one of them, each counted once. A pair's village ground is as much of that as is clear in both of its scenes. *Proved in villages.stet and ranking.stet.*
- A cell belongs to a village if its center is within the village's radius. Where the outline cuts through a village, only the part inside counts, so "Villages 100%" means all of that part.
- With the switch on, the pairs with the most village ground come first, and ties keep the usual order. No usable pair then shows more of the villages than the first. *Proved in ranking.stet.*
- With the switch on or off, each pair gives one share for all of your villages together, as in "Villages 84%". With no village, no share is shown. The switch can be turned even then, or when there's no pair.

### The scenes in use

- Every scene in use is usable, and whenever any is in use, so is every usable scene that you chose. *Proved in promises.stet and plan.stet.*
- If you chose usable scenes on both sides, just those are in use. If you chose none that's usable, the best pair is used, if there is one. *Proved in plan.stet.*
- If you chose usable scenes on one side only, one scene **stands in** on the other. It's the usable scene that makes the most ground comparable with them, even if that's none. A tie goes to the sharper, then the one nearer the disaster, then the catalog's order. If that side has no usable scene, nothing is in use. *Proved in plan.stet.*
- Your choices are kept as you move a corner or a filter, even while nothing is in use. So a stand-in gives way when a chosen scene on its side is usable again. Choosing a pair, or a new outline, starts afresh.
- Adding or removing a scene never drops a chosen scene that a filter is shutting out. *Proved in plan.stet.*
- Adding or removing a scene makes the stand-in, or the best pair, chosen.
- Each scene in use says how many tasks need it, and the list can be downloaded as CSV.

### Filling the holes

- A suggestion names one or two usable scenes that are neither in use nor in an earlier suggestion. Once those above it are taken, it gains some ground, and exactly as much as it says. The suggestions end just when no usable scenes could fill another hole. *Proved in promises.stet and suggestions.stet.*
- Each suggestion gains the most ground for each scene that it adds, and names no scene that it doesn't need. That needn't be the shortest way to fill every hole.
- There's a **tip** whenever any setting of the filters, up to 10 m and 180 days, could fill more ground. A tip loosens its own filters as far as they go, and changes no others. Its gain is exactly how much more ground could be compared if every usable scene were taken. *Proved in advice.stet.*
- Each filter that would help by itself gets a tip. If none would, but several together would, there's just one tip, which has the fewest filters. Among such sets it prefers, in turn, to leave tracing alone, to make the most ground fillable, to leave sharpness alone, and to leave the days after alone. *Proved in advice.stet.*

### Mapping tasks

- **Always:** Every comparable cell is in exactly one task, and no other cell is in any, so the tasks add up to the comparable ground. Making them always ends, and never crashes. *Proved in handout.stet.*
- **Always:** A task has some ground, and two of the scenes in use, one from before and one from after. All of its ground is clear in both, and is in one square of the chosen size. *Proved in handout.stet, squares.stet and promises.stet.*
- **Always:** A task is marked **Look only** just when one of its scenes forbids tracing. Ground that two scenes in use would let you trace is never in such a task. *Proved in handout.stet and promises.stet.*
- The map is cut into squares of 1, 2 or 4 km from its north-west corner. Columns are lettered from A in the west, and rows are numbered from 1 in the north. Tasks are named after their square, as in H3-1 and H3-2.
- In each square, the pair that shows the most cells not yet handed out takes all of those cells as a task, and that repeats until none is left. Pairs whose scenes can both be traced go first, for as long as any shows a cell that's left. A tie goes to the sharper pair, then the one that's closer in time, then by the catalog's order of the before scene, and then of the after scene. *Proved in handout.stet. That every scene in use is considered for each square is only tested.*
- Squares are listed row by row, from west to east, and each one's tasks are numbered from 1 in the order made. *Proved in handout.stet.*
- The "Mapping tasks" panel lists the tasks and adds them up. Pointing at one, or giving it the keyboard's focus, lights its ground. On a wide screen, the map stays in view as you scroll down to them.
- "Show tasks" draws and names the squares that have any. On a narrow map, 1 km squares are only named once you zoom in.
- "Download the tasks" saves them all, in order, with the columns in the example. The file is tasks-DATE.csv, where DATE is the disaster's.

### Opening a task or a scene

- **Always:** What you open is what you pressed, and you can see its heading. The page scrolls until the whole heading is in the window, with the top of the map under it. That goes for a task's link too, though a reload keeps your place in the page.
- **Always:** An open task's ground stays in sight on your way to its divider, but for the limit on phones below. So Tab skips the outline's corners until you close the task.
- Click a scene in the timeline or the table to see it by itself. A press on any part of a dot that shows, or on its ring, opens that scene, and the tooltip there names it. So does a near miss of a dot that stands alone.
- Opening a task zooms to its square, and shows only its two scenes. A 1 km square is about a third of the frame's height, since the map zooms no further. That changes no choice or figure, and is no step to undo.
- An open task's ground is inside a wide violet line, and the rest is darkened. The hatching and the legend are those of all the scenes in use.
- The divider starts in the middle of the task's square, and is back where it was once the task closes.
- Back or Escape closes a task. So does drawing, opening a scene, Undo, Redo, or any change that can be undone. However it closes, the whole map is shown, unless a corner is being dragged.

### Drawing and dragging

- **Always:** A corner that you drag follows your pointer. The map stays still under it unless you scroll or zoom, so the same drag gives the same outline however far the page is scrolled.
- **Always:** An unfinished outline is only lost by a reload, or when you give it up by Escape or "Stop drawing". If anything else interrupts it, such as opening a task, "Keep drawing" goes back to it.
- With a keyboard, Tab to a corner. The arrows move it, Enter adds another, and Delete removes it.
- A double click does what one click does on the drawing's button, whichever label it has, and on a suggestion's "Add".

### Undo and links

- Changes to the outline, the date, the filters, the chosen scenes, the square size and "Villages first" can be undone. A tip is one step, however many filters it loosens. While you draw, Undo takes back a corner.
- The address keeps those choices and the open task as a link, and so does each task's link in the download. It doesn't keep "Show tasks". It follows the page within a moment, even after a damaged link.
- An address with no link opens the example. A link to a task that its choices don't give opens with those choices, no task open and no message.
- The square size is 2 km and "Villages first" is off, both at first and in older links. They survive a new outline or landscape.

## Limits

- A later suggestion may leave an earlier scene spare. It stays in use until you remove it.
- In a wide but short window, the map stays in view as you scroll, so the foot of the timeline only shows once you reach the end of the panels beside it.
- On a phone held sideways, part of an open task's ground scrolls out of sight while the focus is on the zoom's buttons or the switches under the map.
- Where dots overlap in the timeline, the one on top wins, which is the later scene. One that's wholly covered can still be opened by the keys, or from the table.
- While you hold a corner, the panels keep the room that they had. If they grow, the foot of the last one is cut off until you let go.
- A reload forgets an unfinished outline, since the address only holds finished ones. It also forgets the steps that could be undone.
- A zoomed map can't be dragged while you're drawing.

## What's proved, and what's only tested

**The rules that are marked as proved** hold for every catalog, area, date and choice of filters. Each proof is about the answer to one calculation, and unless the rule says otherwise, it says nothing if that calculation crashes. The proofs count days by Stet's own calendar. That the best pair which is offered to take over comes from the usable scenes is checked as the page runs.

**What goes into those calculations is only tested.** The proofs take as given which cells an outline encloses, which a scene shows clearly, and which a village covers or has its center in.

**What the page does with the answers is only tested too.** No proof covers how desk.stet passes one answer to the next, or what's drawn, written or downloaded. That includes areas in km² and hectares, the "Listed as clear" percentage, which listing is called misleading, and the words of a tip. It's only tested that no pair and no scene in use is listed twice, and that the table leaves ties alone when it sorts the ranked scenes again.

The tests work in these ways:

- They compare the page's figures, lists, downloads and drawn ground with a plain model, which works out the scenes' dates for itself. They do that on chosen cases, on random outlines, and after each step of two long sessions. They also sample the pictures' pixels, and follow the example above.
- They work the controls by mouse, keys and touch, in windows from a small phone's to a large screen's.
- After every event in a page test, `tested claim`s in desk.stet and sharing.stet check that the scenes in use follow your choices and the filters, that the tasks add up to the headline, that an open task is one of them, and that the address opens what the page shows or is about to be written.

## The code

| In site/src | What's there |
|-|-|
| rules/ | The rules and their claims, with no vars or views |
| world/ | The made-up landscape, weather and scenes |
| paint/ | The pictures of them, on canvases |
| desk.stet, outlining.stet, sharing.stet | The state: the coordinator's choices and what the map shows, the outline that's being edited, and the address |
| views/ | The page's parts, with their styles and page tests |
| testing/ | The page tests' shared helpers, in a file for each job. The rules' tests share rules/sketches.tests |

The spec functions, testing/model.tests and testing/strokes.tests look like copies of the code on purpose. Keep them apart from what they check, or one slip would change both.

The page uses Stet's look and icons, extra/zoomable, extra/data_table, extra/undo, and the widgets for menus, dialogs, toasts, tooltips and shortcuts. These parts were left out:

- **extra/panes.** The map's divider uncovers one picture over another, and resizes nothing.
- **widgets/range_slider.** Its two thumbs can cross the middle, and each limit on age has to stay on its own side of the disaster.
- **widgets/tabs.** The ranking and the suggestions are meant to be seen together.
- **extra/data_table, for the pairs.** They're a short list of choices in a fixed order, and not a table to sort.
- **extra/data_table's footer, for the tasks.** Their panel is narrow, so it has just the buttons for paging.

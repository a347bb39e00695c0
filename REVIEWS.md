# Reviews

The six bugs in these two reviews have since been fixed, and README.md has the owner's answers to their questions.

## 2027-01-09, at b21e162

There are three bugs, all in the controls. I found no wrong figure, ranking, suggestion or task.

### Bugs, worst first

Each starts from the opening example, in the built page in Chromium. Sizes are those of the page's viewport.

1. **A double click on "Keep drawing" erases the unfinished outline for good.**
   - Input: press "Draw outline", place four corners, press "See why" to look at a scene, and double-click "Keep drawing".
   - Right answer: the drawing comes back with its four corners, as it does after one click. README.md says that it's "kept until you finish it or give up", and the user asked to keep it.
   - What happened: the corners are gone with no warning. The button says "Draw outline", Undo is disabled, and Ctrl+Z brings nothing back. It's the same with 0, 100 and 250 ms between the clicks.
2. **Pressing a scene's dot in the timeline can open a different scene.**
   - Input: on a phone (390 × 800), tap the very middle of Heron 176's dot (9 days after, 77%). No other dot touches it. Or at 1440 × 900, set 180 days on each side, and click the middle of that dot.
   - Right answer: Heron 176 opens. README.md says "Click a scene in the timeline or the table to see it by itself."
   - What happened: Heron 177 (65%) opens, and is offered by "Use this scene". On the phone, Tern 163 likewise opens Tern 164. The middle of a dot belongs to another scene for 8 of the 31 dots on the phone, and for 27 of 104 at 1440 × 900 with every filter open. Some of those dots do overlap.
3. **In a short laptop window, opening a task leaves its heading off the screen.**
   - Input: at 1366 × 650 or 1536 × 730, scroll down to "Mapping tasks" and open H3-1.
   - Right answer: its name, its scenes' full dates, any "Look only" and Back show above the map, as the ticket for tasks asks (b138db0), and as they do at 1440 × 900. README.md's limit for short windows only covers the timeline.
   - What happened: the page scrolls, and stops with all of that above the top of the window. It takes another scroll by hand to see it.

### For the owner to decide

1. **Should "Villages 100%" be shown when the outline cuts through a village?** This is README.md's open question, and it can hurt. Outline (590, 120), (790, 120), (790, 330) and (590, 330), and turn on "Villages first". Heron 171 with Heron 174 is first, at "Villages 100%", though it shows just 29 of Fenbeck's 37 cells (78%). The second pair, Heron 172 with Heron 174, shows all 37, and by the ticket it would be first. SPEC.md supports today's order. Only the help says that part of a village may be left out.
2. **Should the work before "New landscape" outlast a reload?** Press "Add 4" and "New landscape", and reload. Undo is disabled, and Back has no step for the earlier work, so it takes a saved link to get it back. A reload straight after a change also loses that change, since the address follows "within a moment".
3. **Should a link to a task that isn't there say so?** A link that ends in `.H3-9` opens the whole area with no message. The ticket for tasks allows that, but a volunteer isn't told that their task is missing.

### What I tried

- **The rules, proved or not.** I compared the page with a model of my own on 300 random links, and found no difference. They had five landscapes, tiny and self-crossing outlines, the whole map, a leap day, both ends of the dates, stand-ins, and the switch on and off. I checked the first four pairs, their village shares, the scenes in use, the headline, 499 suggestions, 388 tips, 5,562 downloaded tasks and a link from each download. The model took the scenes' masks and the villages' positions from the program.
- **The controls,** by mouse, keys and touch: double clicks, Escape in the help and the menus while drawing, a date typed key by key, undo of each filter, drags off the map, a list that shrinks under its open page, sorting, a damaged link, replacing work and getting it back, 40 new landscapes and two far time zones.
- **The largest input.** The whole map, with all 104 scenes in use and 1 km squares, loads in 3.5 s.
- **README.md's three limits** are as it says. "Around Dundale" with every suggestion leaves Plover 159 spare. The owner has already accepted that, and that a reload forgets a drawing (99619e1).

## 2027-01-09, a second review, at 8b6c924

There are three more bugs, again all in the controls. I found no wrong figure or picture. The code hasn't changed since the review above, so its bugs are still open.

### Bugs, worst first

Each starts from the opening example, in the built page in Chromium, at 1440 × 900.

1. **Once the page is scrolled down to the tasks, a dragged corner jumps 2 km from where it's being put.**
   - Input: scroll down 500 px, so that the map is beside the whole list of tasks. Drag the east corner, at (910, 337), 60 px straight to the right, and let go.
   - Right answer: the corner is at (984, 337), and the headline is 82% (32.96 of 39.88 km²), as after the same drag with the page at its top. The pointer never moved up or down, and README.md says that the map stays in view there.
   - What happened: partway, the map jumps up by 80 px under the pointer. The corner lands at (984, 436), and the headline is 76% (31.24 of 40.60 km²). Drag on toward 160 px, and the map shakes, with the corner flipping between y = 320 and y = 422 at each move. It's much the same at 1920 × 1000, scrolled down 400 px. Undo does bring the outline back.
2. **Going to an open task's divider by the keyboard takes the map away from the task.**
   - Input: put the focus on H3-1 in "Mapping tasks", and press Enter. Press Tab until the divider has the focus, which takes 12 presses.
   - Right answer: the task's ground is still in sight, so that the arrows compare its two scenes. The ticket for tasks (b138db0) asks for the keyboard to work, and README.md says that the divider starts in the middle of the task's square.
   - What happened: the map moves as the focus passes the outline's corners, and ends on (555, 447), about 4 km away. The heading still says "H3-1", but none of its ground is in the frame. That's so for 11 of the example's 15 tasks, and only F5-1 stays wholly in sight.
3. **A double click on a suggestion's "Add" takes the next suggestion too.**
   - Input: double-click "Add" beside Heron 176 ("+3.28 km² to 94%").
   - Right answer: Heron 176 is added, for 94%, as after one click. A double click on a scene's Remove button removes just that scene.
   - What happened: Plover 159 is added as well, for 99%, and one Undo only takes back Plover 159. A double click on "Add 2" adds four scenes. It's the same with 0, 100 and 250 ms between the clicks. A double tap on a phone adds just the one.

### For the owner to decide

1. **Should a zoomed map move while an outline is being drawn?** Zoom in, press "Draw outline", and drag the map. It stays still, and a corner is placed where the drag ends. On a phone, a swipe or a pinch on it does nothing. README.md and the help don't mention this.

### What I tried

- **The pictures against the figures,** since the review above only read how the masks are made. I read the pixels of all 104 scenes of the opening landscape, and of 50 mosaics on 25 other landscapes, over the whole map. None of the 714,757 cells counted as clear was more than a quarter cloud-colored, though 242,334 of the hidden ones were.
- **Anything left over from an earlier state.** In two random sessions, of 651 actions in all, I compared the page with a fresh load of its address 217 times. The headline, the pairs, the suggestions, the tips, the scenes in use, the tasks' totals, the timeline, the controls, the overlay and the pictures' brightness always agreed, and nothing panicked.
- **Links and history:** a task's link for another landscape pasted over work, the browser's Back and Forward, leaving the page and coming back, an address with a query, and four other locales.
- **The map:** drawing while zoomed, the divider's line against the pictures for tasks at the map's edges and after a resize, and reaching the whole map's corners at widths from 320 to 1440.
- **The keys:** Escape and Ctrl+Z with the focus in each kind of control. Ctrl+Z does nothing in the date field, as Stet's shortcuts intend.
- **Other inputs:** every column of the table sorted both ways, the villages' positions in 20,000 landscapes, and moving a corner on the whole map with every filter open, which takes 0.14 s.

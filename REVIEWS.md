# Reviews

## 2027-01-09, at b21e162

There are three bugs, all in the controls. I found no wrong figure, ranking, suggestion or task.

### Bugs, worst first

Each starts from the opening example, in the built page in Chromium. Sizes are those of the page's viewport.

1. **A double click on "Keep drawing" erases the unfinished outline for good.**
   - Input: press "Draw outline", place four corners, press "See why" to look at a scene, and double-click "Keep drawing".
   - Right answer: the drawing comes back with its four corners, as it does after one click. README.md says that it's "kept until you finish it or give up", and the user asked to keep it.
   - What happened: the corners are gone with no warning. The button says "Draw outline", Undo is disabled, and Ctrl+Z brings nothing back. It's the same with 0, 100 and 250 ms between the clicks.
2. **Pressing a scene's dot in the timeline can open a different scene.**
   - Input: on a phone (390 × 800), tap the very middle of Heron 176's dot (9 days after, 77%). No other dot touches it. Or at 1440 × 900, set 180 days on each side, and click the middle of that dot.
   - Right answer: Heron 176 opens. README.md says "Click a scene in the timeline or the table to see it by itself."
   - What happened: Heron 177 (65%) opens, and is offered by "Use this scene". On the phone, Tern 163 likewise opens Tern 164. The middle of a dot belongs to another scene for 8 of the 31 dots on the phone, and for 27 of 104 at 1440 × 900 with every filter open. Some of those dots do overlap.
3. **In a short laptop window, opening a task leaves its heading off the screen.**
   - Input: at 1366 × 650 or 1536 × 730, scroll down to "Mapping tasks" and open H3-1.
   - Right answer: its name, its scenes' full dates, any "Look only" and Back show above the map, as the ticket for tasks asks (b138db0), and as they do at 1440 × 900. README.md's limit for short windows only covers the timeline.
   - What happened: the page scrolls, and stops with all of that above the top of the window. It takes another scroll by hand to see it.

### For the owner to decide

1. **Should "Villages 100%" be shown when the outline cuts through a village?** This is README.md's open question, and it can hurt. Outline (590, 120), (790, 120), (790, 330) and (590, 330), and turn on "Villages first". Heron 171 with Heron 174 is first, at "Villages 100%", though it shows just 29 of Fenbeck's 37 cells (78%). The second pair, Heron 172 with Heron 174, shows all 37, and by the ticket it would be first. SPEC.md supports today's order. Only the help says that part of a village may be left out.
2. **Should the work before "New landscape" outlast a reload?** Press "Add 4" and "New landscape", and reload. Undo is disabled, and Back has no step for the earlier work, so it takes a saved link to get it back. A reload straight after a change also loses that change, since the address follows "within a moment".
3. **Should a link to a task that isn't there say so?** A link that ends in `.H3-9` opens the whole area with no message. The ticket for tasks allows that, but a volunteer isn't told that their task is missing.

### What I tried

- **The rules, proved or not.** I compared the page with a model of my own on 300 random links, and found no difference. They had five landscapes, tiny and self-crossing outlines, the whole map, a leap day, both ends of the dates, stand-ins, and the switch on and off. I checked the first four pairs, their village shares, the scenes in use, the headline, 499 suggestions, 388 tips, 5,562 downloaded tasks and a link from each download. The model took the scenes' masks and the villages' positions from the program.
- **The controls,** by mouse, keys and touch: double clicks, Escape in the help and the menus while drawing, a date typed key by key, undo of each filter, drags off the map, a list that shrinks under its open page, sorting, a damaged link, replacing work and getting it back, 40 new landscapes and two far time zones.
- **The largest input.** The whole map, with all 104 scenes in use and 1 km squares, loads in 3.5 s.
- **README.md's three limits** are as it says. "Around Dundale" with every suggestion leaves Plover 159 spare. The owner has already accepted that, and that a reload forgets a drawing (99619e1).

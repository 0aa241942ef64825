# All Staff Tuck In

A wall of 100,000 enamel tiles, each of which is an employee revolving on an office chair. Your brush is a memo that asks them to pull their arms in. How much of a turn they gain depends on what they're holding, so a drawing comes out as confetti until you filter by load.

It's written in Stet, whose pages are experimental, and it has only been tried in Chromium.

    stet run --watch                  # serves it at http://127.0.0.1:8080
    stet prove --thorough
    stet test --thorough --scripts    # needs Node 22.15 and Chromium

## Using it

- **Draw** with the brush, a stamp or some words. Address the memo to all staff or to one of nine loads. Your wall is kept in the browser.
- **Filter** with the buttons below the wall.
- **Zoom** by scrolling or pinching, or press *Meet the staff*. To move about, drag with Shift, the right button, two fingers or the *Look* tool.
- **Point** at anyone to read their file.
- ***Hide it for a friend*** makes a link that holds each load's picture, with the other loads buried in busywork. The fewer loads you use, the better they're hidden. *Practice hunt* makes one up for you.

The *Handbook* lists the keys.

## The rules

Staff sit in pods of nine, with one holder of each load. A memo goes to whole pods, and a filter gives each pod to one person, so a picture is 133 by 83. The 649 people in the last row and column share the memos of the pods beside them, and show only when there's no filter.

These are **proved**, for calls that return. The clock would overflow after some 6,000 years.

| Rule | Claim, in site/src/rules/ |
|-|-|
| A chair's speed times its inertia is always exactly the same. Both are whole numbers. | `Employee.speed` |
| Its speed changes when its inertia does, and only then. | `speed_changes_only_when_arms_move` |
| In each tick, it turns by exactly its speed. | `turns_by_its_speed` |
| A memo for a group in a pod is counted for that group in that pod, and for nobody else. An inbox is full at 65,535. | `Ledger.send` |
| Delivering memos changes nobody's seat or load, and jolts nobody's direction or speed. | `Wall.follow` |
| Everyone has their arms out again within two seconds for each memo they've had, and is back at the common speed. | `Employee.set_memos`, `Employee.speed` |
| Staff who've had no memos turn in unison. | `undisturbed_staff_turn_in_unison` |
| Those with the same load and as many memos end up facing exactly the same way, whenever the memos came. That's what makes a picture crisp. | `colleagues_end_in_step` |
| Busywork never reaches the loads that it's told to spare. | `bury` |
| A hunter is only credited with loads on the hunt's list, and with each only once. | `Hunt` |

Where someone faces depends only on their memos and the clock, so there's nothing for a zoom or a filter to disturb. *Undo* and *Shred all* stand outside the physics: they put people where they'd have been without those memos. *Pause* and a hidden tab stop the clock for everyone at once, and a reload starts it again.

These are **only tested**:

- That inertia follows the arms, and that each load gains at least 20° more than the one before, from 29° for staplers to 250° for ferns.
- That every pod has every load, and that all 100,000 names differ.
- Which pods a brush, a stamp or a message reaches, and that Undo leaves no trace.
- That a link or a saved wall reads back as it was, and that one that's cut short is refused.
- Which loads a hunt lists and spares, how well busywork hides them, and how clicks and audits are scored.
- All that the page draws and says, and its pointer, touch and keys. That includes staff keeping their place in the turn through a zoom and a filter.

With no GPU, in a window of 1280 by 800, `stet profile` gave about 60 frames a second for the whole wall, and 20 to 35 for a hunt at the zooms that show the most people. It hasn't been timed with a GPU or on a phone.

## The code

site/src/rules/ has no vars or views, and site/src/paint/ draws on the canvas. In site/src/ itself, office, drawing, viewer, hand and hunting hold the state, and the rest are views and shortcuts.

It uses Stet's look, icons, dialog, toasts, tooltips, shortcuts, extra/undo, extra/gestures, and the zoom rules of extra/zoomable. It leaves out that package's `Zoomable` view and buttons, because here a drag has to draw, the canvas is painted afresh at each zoom, and the buttons share a bar with two others.

# All Staff Tuck In

A wall of 100,000 enamel tiles, each of which is an employee revolving on an office chair. Your brush is a memo that asks them to pull their arms in. How much of a turn they gain depends on what they're holding, so a drawing comes out as confetti until you filter by load.

It's written in Stet, whose pages are experimental, and it has only been tried in Chromium.

    stet run --watch                  # serves it at http://127.0.0.1:8080
    stet prove --thorough
    stet test --thorough --scripts    # needs Node 22.15 and Chromium

## Using it

- **Draw** with the brush, a stamp, some words or the fill, in one of five inks. Address the memo to all staff or to one of nine loads. Your wall is kept in the browser.
- ***Pictures*** lists each group's picture, to edit, discard or reassign.
- ***Hurry***, the double arrow beside *Pause*, brings the inks in six times as fast.
- **Filter** with the buttons below the wall.
- **Zoom** by scrolling or pinching, or press *Meet the staff*. To move about, drag with Shift, the right button, two fingers or the *Look* tool.
- **Point** at anyone to read their file. On the wall, the arrow keys move a red frame, which the camera follows.
- ***Hide it for a friend*** makes a link that holds each load's picture, with the other loads buried in busywork. The fewer loads you use, the better they're hidden. *Practice hunt* makes one up for you.

The *Handbook* lists the keys.

## The rules

Staff sit in pods of nine, with one holder of each load. A memo goes to whole pods, and a filter gives each pod to one person, so a picture is 133 by 83. The 649 people in the last row and column share the memos of the pods beside them, and show only when there's no filter.

*Pile on* adds memos: one for each stroke, and two for a stamp's second tone. Every other ink sets how many are addressed to the *To* group, in each pod that it reaches. *Eraser* sets none, and the rest set these, which in a hunt are at least 55° from each other and from the background. Everyone answers both their load's memos and all staff's.

| Group | Routine | Urgent | Final |
|-|-|-|-|
| Staplers | 3 | 6 | 9 |
| Coffee | 2 | 3 | 5 |
| Phones, cakes | 1 | 2 | 3 |
| Trophies | 1 | 5 | 6 |
| Monitors | 1 | 6 | 7 |
| Binders, goldfish, ferns, all staff | 1 | 2 | 6 |

A stamp's second tone takes the next of those three inks, and *Eraser* clears both tones. The page opens with Routine, and practice hunts are stamped in it. The swatches turn with the staff, and show the ferns' colors for all staff. A thumbnail has a color for each of the three, and grays for other counts.

*Fill* inks a pod, and all that are joined to it, side by side, by pods with as many memos for the *To* group. Off the wall it does nothing. The pointer outlines only the pod that it starts from.

In *Pictures*, *Edit* sets *To* and the filter. *Discard* asks first, and clears one picture. *Reassign* gives a picture to another group, and they swap if that has one. A count that's one of the old group's inks becomes the same ink of the new one, and any other stays, even if it's an ink there. If two different counts in either picture would become one, it asks first.

Each stroke, stamp, message, fill, discard or reassignment is one Undo. One that changes nothing leaves Undo, Redo and a pause alone.

Where someone faces depends only on their load, their memos and the clock. Withdrawing a memo stands outside the physics, whether it's by *Undo*, *Shred all*, an ink or *Pictures*: it puts people where they'd have been without it. Only someone who's left with fewer memos jumps, so a pinch never makes anyone. *Pause* and a hidden tab stop the clock for everyone at once, any change to your drawing ends a pause, even from another tab, and a reload starts the clock again.

*Hurry*, or H, runs that clock six times as fast, so a tuck takes a third of a second, even one that's under way or is asked for meanwhile. Since no chair may lose or gain momentum, the background turns faster too, and a file's speeds are by the office's clock and not your watch. It's enabled while anyone on your own wall has a tuck to finish, seen or not, and never in a hunt. Pressing it ends a pause. A hurry ends when nobody has a tuck left, or with a second press, *Pause* or a hunt, and holding H counts as one press. It changes nobody's memos, nor how far ahead of the background they end. It's no change to your drawing, and neither a reload nor another tab knows of it.

If a second finger lands within 300 ms of the first, while that's still down, it's a pinch, however far the first has slid. That holds even if one of them misses the wall, though then it doesn't zoom. It leaves no trace on the staff, the saved wall, Undo, Redo or a pause. So what a finger draws is held back, and isn't seen or saved until it lifts or that time is up. It keeps the group and the ink that it was drawn with, and is sent even if a hunt has opened in that moment. If the second finger comes later, a stroke that has begun stays.

Only what began a stroke steers it: that finger, that mouse, that pen or the keyboard. Until it ends, another pointer that hovers doesn't even open a file. One that presses on the wall ends it.

If the view zooms or pans under a mouse, pen or finger that's drawing, its stroke ends there. What it drew stays, as one Undo, and it does no more until it's pressed again. A finger draws only once it slides or lifts, so one that had only rested leaves nothing. A resize counts as a zoom, and a stroke doesn't go on across a scroll of the page either. A press that draws, even by Space or Enter, stops a glide where it is. A stroke by keyboard goes on as the camera follows the arrows.

If a click or tap closes a dialog, a press on the wall within half a second and 30 pixels of it draws nothing, even if it's then dragged, and is no guess in a hunt.

*Shred all* asks first. It, *Discard* and *Reassign* can be undone, but not after a reload or another tab's save.

A drawing's shape may show on your own wall, and all nine loads may have pictures. A link carries each picture as it was drawn, even one whose memos add up to nearly whole turns. A hunt still lists such a picture and a click still finds it, but it's hard to see. The sender is warned if most of a picture is within 14° of its background, or if fewer than three loads are left for busywork.

A tab remembers what was found and which loads were audited, separately for each hunt that it opens. After a reload, or on coming back, the score is as it was, and there's no filter, which costs no audit. The same link in a new tab starts from nothing, unless the browser made that tab as a duplicate. So does a hunt whose score can't be kept or read.

Your wall is saved as you draw, where a crash of the browser can't undo it. Tabs share it, and a save in one clears Undo in the others. If two save within a few milliseconds, one change may be lost. If the storage is full, the page says so, and new memos last only until a reload or another tab's save, unless a later save succeeds. That's an accepted limit. A saved wall that can't be read gives way to the greeting, and its text is kept under "wall.unread".

The bar of buttons is below the wall, and never covers it. At 1280 by 800 the page fits without scrolling, and the whole wall is at least 850 pixels wide.

In windows up to 1440 by 1024, no canvas has more than 16,777,216 pixels. In windows up to 3008 by 1692, none has a side over 16,384. That goes for every zoom, filter and pixel ratio.

### Limits

- Undo goes back only 100 steps. That includes *Shred all*, *Discard* and *Reassign*.
- On your own wall, all staff's memos are added to a load's. So the greeting shows through any load's picture in another color, and two inks can look alike. A link leaves those memos out, unless there are no others.
- The warning about a faint picture compares it only with staff who have no memos. One that's faint against a filled ground gets none, and in a hunt a click anywhere on that ground finds it.
- A link with a wrong letter in it may open as another hunt, with no warning.
- After a zoom by key, the open file isn't that of the person under the mouse until the mouse moves.
- The key ] doesn't work where it's typed with AltGr, as Windows reports that, and nor does 0 where it needs Shift. The filter's buttons still do.
- On a phone that's narrower than 364 pixels, the page scrolls sideways, and at 320 *Hide it for a friend* is cut off.
- In a very large window, such as 5120 by 2880, a filter turns *Meet the staff* into *Step back* while the whole wall is in view. Neither it nor M then does anything.

### Proved

These gaps apply to every rule below:

- The proofs are about the staff, the drawing and the hunt as the page holds them. What's shown on the screen, which pod a press lands on, and the browser's storage and address bar are only tested.
- Most rules say what a step does with the drawing that it's given. That each control takes its step, and gives it the right drawing, is only tested.
- Speeds and times are by the office's clock, which has 60 ticks to its second. That it keeps up with your watch, and that *Pause* stops it, are only tested.
- A proof says nothing of a step that panics or never ends. The clock would overflow after some 4,000 years.

A *tuck* is one pull of the arms, in and out again, which answers one memo.

| The chairs | Claim | Where it stops |
|-|-|-|
| A chair keeps its angular momentum exactly: its speed times its inertia never changes. | `Employee.speed` | |
| Its speed changes when the arms move, and only then. The nearer the hands, the faster it turns. | `speed_changes_only_when_arms_move`, `arms_set_the_speed` | That the arms move at all, and how far, is only tested. |
| The faster someone turns, the nearer together their figure's hands are. | `draw_body`, `body` and the lemma below it | This is proved of the 3D model that the figure is drawn from. |
| People who look alike share one image of their body. Someone who's tucking never shares one with someone whose arms are out. | `cast_of`, `only_like_poses_share_a_sprite` | Nearly equal poses do share. Keeping and copying the images is only tested. |
| In each tick, a chair turns by exactly its speed. | `turns_by_its_speed` | |
| Staff who've had no memos turn in unison. | `undisturbed_staff_turn_in_unison` | |

| Keeping their place | Claim | Where it stops |
|-|-|-|
| Memos are sent or withdrawn only by pressing or dragging on the wall, by the memo pad and its *Pictures*, by the keys for Undo and Redo, or by loading what was saved. Staff are seated afresh only when the page loads or its address changes. Only a new frame advances the clock. | The claims at the top of app.stet, and `commands.run` | The claims list which code may ask for each of these. They don't cover which events reach that code, or office.stet, which holds the staff and the clock and could change them itself. |
| A memo starts only with the main button of a mouse or pen (without Shift), with Space or Enter, or with a touch. None starts or continues in a hunt. | hand.stet | Telling a finger's stroke from a pinch, ending a stroke, and that Undo and Redo do nothing in a hunt are only tested. What a finger drew just before a hunt opened is still sent. |
| A mouse, pen or finger adds to a stroke only if it began it, and only while the view and the canvas are where they were at its press. A key adds only to a stroke that the keyboard began. | `hand.steer`, `hand.steer_by_keys`, app.stet | Only tested: that a stroke goes on when it should, how two views are compared, that it stays ended if the view comes back, and that a mouse leaves the keyboard's pointer alone during its stroke. |
| While a finger's drawing is held back in case it's a pinch, it isn't saved and reaches nobody. | `drawing.begin_memo`, `drawing.continue_memo` | When it's held back, sent or dropped is only tested. |
| The clock never runs backward. | `Stopwatch` | |

| Hurrying | Claim | Where it stops |
|-|-|-|
| Only the *Hurry* button or its key can start a hurry, and never in a hunt. | `Stopwatch`, app.stet, `commands.run`, `office.toggle_hurry` | Which key that is, and that a press does start a hurry, are only tested. |
| A hurry sends, withdraws and saves no memo. Once their tucks are done, everyone is exactly as far ahead of the background as if you had waited. | app.stet, `office.toggle_hurry`, `hurrying_keeps_the_picture` | |
| In a hurry, the clock runs exactly six times as fast. | `Stopwatch.advance` | Hurried or not, a frame that takes over a quarter of a second counts as just a quarter. |
| A second press, a pause or opening a hunt ends a hurry. Pressing *Hurry* ends a pause only if it starts a hurry, and then it always does. | office.stet | That a hurry ends by itself is only tested. |
| The page knows exactly when any of the 100,000 has a tuck to finish. | `Wall.is_busy` | That the button is enabled just then is only tested. |

| Memos and walls | Claim | Where it stops |
|-|-|-|
| A memo keeps the group and the ink that were chosen as it was drawn, even if it's held back. | app.stet, `Memo.new`, and `write`, `send_draft` and `deliver` in drawing.stet | That it's delivered at all is only tested. |
| Each pod that a memo reaches ends in its ink, whatever was there, or in the next ink for a stamp's second tone. *Pile on* instead adds one memo, or two for a second tone, up to 65,535. No other pod changes, and no other group's picture. | `Memo.enter_in`, `Ledger.send` | The inks' counts, which ink is next, and that a stroke piles on only once in each pod are only tested. |
| A fill reaches just the pods that are joined to its start, side by side, by pods with the same count for its group. It reaches each of them once. | `flood.region`, `Memo.enter_in` | |
| *Pictures* has every group with a memo, and no other. *Discard* clears one picture and leaves the rest. | rules/pictures.stet, `drawing.discard` | The list's order is only tested. |
| *Reassign* swaps two groups' pictures and changes no other. Each ink becomes the same ink of the new group, other counts stay, and each picture covers the same pods as before. | rules/pictures.stet, `drawing.reassign` | Two counts can become one, as the ferns' 1 and 3 both become 3 for the staplers. |
| Without a yes, *Reassign* never makes two different counts one, in either picture. The check for that is exact. | app.stet, `pictures.reassign`, `pictures.would_lose_detail` | That it asks just when the check says so, and the question's words, buttons and focus, are only tested. |
| *Shred all* and *Discard* act only after a yes. Nothing is discarded or reassigned in a hunt. | app.stet, picture_list.stet | The question's words, buttons and focus are only tested. |
| When the drawing changes, everyone gets just the memos that are addressed to them. Nobody's seat or load changes, and nobody's direction or speed jumps. | `Wall.follow`, `office.follow` | Someone who's left with fewer memos may jump. |
| Each new memo adds exactly two seconds to someone's tucking, and each withdrawn one takes two off what's left. Then their arms are out, at the common speed. | `Wall.follow`, `arms_go_out_on_time` | |
| A saved wall opens with all its memos answered and everyone's arms out. Each seat has the same load every time. | `Wall.new`, `Employee.new`, `reopens_as_it_was` | |
| Every pod has a holder of every load. Through a filter, a pod's tile is that holder, with their own memos. With no filter, everyone has a tile. | `Wall`, `Grid.occupant` and the lemmas below it | |
| Those with the same load and as many memos end up facing exactly the same way, whenever the memos came. That's what makes a picture crisp. | `colleagues_end_in_step` | |
| A drawing that's written as a link or a saved wall reads back exactly. | `reads_back` | Text with a wrong letter in it may read as another drawing. |

| Hunts | Claim | Where it stops |
|-|-|-|
| A friend gets each load's picture as it was drawn, with no busywork on it. Memos to all staff are left out, or go to the ferns if there are no others. | `a_friend_gets_every_picture`, `Hunt.staff` | |
| In a hunt, a load's three inks and its staff with no memos all face at least 55° apart. That includes all staff's picture, when the ferns keep it. | `inks_stand_apart` | It may not hold for *Pile on*, or on your own wall, where all staff's memos are added to a load's. |
| A hunt has one picture to find for each load that keeps one, and no others. Only a blank wall makes no hunt. | `Hunt`, `Hunt.new` | |
| A click on any part of a picture, through its filter, finds it. One that's over four pods away doesn't. The hunt is over when all are found. | `Hunt.report`, `Hunt.is_over` | A filled background is part of the picture. A near miss, and whether the eye can see a picture, are only tested. |
| A hunter is credited only with pictures that are there, and with each only once. A click is judged to be on busywork just when the filter's load has no picture. | `Hunt`, `Hunt.report` | |
| A hunt that's given its score back has just the finds and audits that it had. A score is ignored if it names a picture that isn't there, or names one twice. | `a_score_comes_back`, `Hunt.with_score` | That each hunt gets its own score is only tested. |
| The hunter's clue is true in all 100,000 seats: anyone with no memos holds a load that has a picture. | `Hunt.staff`, `bury` | |

| Canvases | Claim | Where it stops |
|-|-|-|
| In any window, the canvases that are painted off the screen are at most 4,096 pixels a side. | `sheet.spare`, `sheet.resize`, app.stet | This covers those that paint/sheet.stet sizes, as they all are today. It leaves out the wall's own canvas and the copy that fades it, which follow the window and are only tested. |

### Checked as it runs

`Wall.follow` panics if a delivery is dated before the last one.

### Only tested

- That a wall that's zoomed, moved, filtered, pointed at and resized ends up just like a twin that's left alone. That's compared at 31 seats: in the middle of a tuck, during a pause and in a hunt.
- That the open file belongs to the right wall. A `tested claim` in hunting.stet checks that all through every page test.
- That a hurry never outlasts its tucks. A `tested claim` in office.stet checks that all through every page test.
- That a hurry leaves Undo, Redo and the link alone, and doesn't reach another tab or outlast a reload.
- That a second finger within 300 ms leaves no trace, and that any other touch draws what a mouse would. A page that stalls during a pinch was only tried by hand.
- That the press after a dialog's closing click draws nothing and is no guess, and that a press which draws stops a glide. A pen was only tried by hand, in emulation.
- That no control lies over the wall, in nine windows from 320 by 568 to 1920 by 1080.
- That no canvas is over the limits, which a `tested claim` in paint/sheet.stet checks all through every page test. Close-ups are tried in four windows up to 3008 by 1692, with a look at each head and stapler that's in full view.
- That a dozen hunts keep their scores apart, through reloads and Back, and that one can be played with a damaged score or full storage.
- That arms are seen out when cruising and in when fast, for every load at three zooms.
- That each load gains at least 20° more than the one before, from 29° for staplers to 250° for ferns, and that up to four memos leave it at least 14° out of step.
- That all 100,000 names differ.
- Which pods a stroke, a stamp or a message reaches, and that Undo leaves no trace. A dab is tried on all 100,000 seats.
- That each change is one Undo, and that one which changes nothing leaves Undo, Redo and a pause alone.
- That the swatches match the wall, that thumbnails tell the inks apart, and that the memo pad and the file fit at 1280 by 800.
- That what's saved is every memo that nobody took back. It's compared with a model through random strokes, Undo, reloads and another tab's saves. A killed browser was only tried by hand.
- That the keyboard's pointer is drawn, and stays on the screen.
- That a link or a saved wall that's cut short is refused.
- How well busywork hides the pictures, what the sender is warned of, and how audits are scored.
- All else that the page draws and says, and its pointer, touch and keys.

### Speed

With no GPU, in a window of 1280 by 800, `stet profile` gave about 60 frames a second for the whole wall, and 20 to 35 for a hunt at the zooms that show the most people. Drawing without a break ran at about 35, and at 20 on a wall where every pod's memos differ from the last one's. Filling the whole wall, or reassigning one of ten pictures that cover it, takes about a fifth of a second. A hurry with the whole wall tucking ran at about 60, and at 24 close up, as it does unhurried. It hasn't been timed with a GPU or on a phone.

## The code

site/src/rules/ has no vars or views, and site/src/paint/ draws on the canvas. In site/src/ itself, office, drawing, viewer, hand, dialogs, hunting and scores hold the state, and the rest are views and shortcuts.

It uses Stet's look, icons, dialog, menus, toasts, tooltips, shortcuts, extra/undo, extra/gestures, and the zoom rules of extra/zoomable. It leaves out that package's `Zoomable` view and buttons, because here a drag has to draw, the canvas is painted afresh at each zoom, and the buttons share a bar with three others. *Pictures* is a short list of prints in a fixed order, with no columns, so it isn't a table.

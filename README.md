# All Staff Tuck In

This is a web page for drawing pictures and hiding them for a friend to find. It shows a wall of 100,000 tiles. Each is an employee revolving on an office chair, and its color is the way that they face.

- A **load** is what someone holds, such as two staplers or two potted ferns. There are nine loads.
- A **pod** is a square of nine seats, with one holder of each load. It's one pixel of a picture.
- A **tuck** is one pull of the arms, in and out again. It takes two seconds, and gains part of a turn. The heavier the load, the more it gains.
- A **memo** asks for one tuck. You draw by sending memos to a **group**, which is all staff or the holders of one load.

So a drawing looks like confetti until you **filter** by a load, which gives each pod's whole square to that load's holder.

## Running it

It's written in Stet, whose pages are experimental, and it has only been tried in Chromium. It needs Node 22.15, and its tests need Chromium.

    stet run --watch                  # serves it at http://127.0.0.1:8080
    stet prove --thorough
    stet test --thorough --scripts

## An example

1. Open the page. A first visit is greeted with "hello", in confetti. Press *Shred all* and then *Shred*, and the wall is one color.
2. Set *To* to *Staff with potted ferns*. Choose *Stamp* and the heart, and click the middle of the wall. In a few seconds there's a faint, speckled heart, since only one person in each pod has tucked.
3. Press *Ferns*, below the wall. The heart is solid and crisp.
4. Press *Hide it for a friend*. It says "This link hides 1 picture.", and *Copy link* copies the link.

A link opens a **hunt**, in which the loads with no picture have had pointless memos, called busywork. Here is the one from step 4. Yours differs if you clicked another pod.

    http://127.0.0.1:8080/#hunt=AeiWGSEYIbwDIRghtAMxCDGsAzEIMaQDERJZnAMRElmcAwkSYZwDCRJhnAMJCmmcAwkKaZwDeZwDeaQDaawDabQDWbwDWcQDScwDSdQDOdwDOeQDKewDKfQDGfwDGYQECYwECcx6

5. Open that link. The whole wall is confetti, and the score is "0 of 1 found, in 0 audits". An **audit** is a look through one load's filter.
6. Press *Staplers*, and click the wall. The line above it says "These staff are only doing busywork. Try another load."
7. Press *Ferns*, and click the heart. The line begins "You've found everything.", and the score is "1 of 1 found, in 2 audits".

*Practice hunt* makes up another. The fewer loads you use, the better your own pictures are hidden.

To zoom, scroll, pinch or press *Meet the staff*. To move about, drag with Shift, the right button, two fingers or the *Look* tool. Point at anyone to read their file. On the wall, the arrow keys move a red frame, which the camera follows. The *Handbook* lists the other keys.

## The rules

### Pods and inks

A memo goes to whole pods, so a picture is 133 by 83. The 649 people in the last row and column share the memos of the pods beside them, and show only when there's no filter. All nine loads may have pictures, and a drawing's shape may show on your own wall.

You draw with the brush, a stamp, some words or the fill, in one of five inks. *Pile on* adds one memo for each stroke. Every other ink sets how many are addressed to the *To* group, in each pod that it reaches. *Eraser* sets none, and the three colors set these counts, which in a hunt are at least 55° from each other and from the background.

| Group | Routine | Urgent | Final |
|-|-|-|-|
| Staplers | 3 | 6 | 9 |
| Coffee | 2 | 3 | 5 |
| Phones, cakes | 1 | 2 | 3 |
| Trophies | 1 | 5 | 6 |
| Monitors | 1 | 6 | 7 |
| Binders, goldfish, ferns, all staff | 1 | 2 | 6 |

- Everyone answers both their load's memos and all staff's. So on your own wall, the greeting shows through a load's picture in another color, and two inks can look alike.
- A stamp's second tone takes the next color, or two memos with *Pile on*. *Eraser* clears both tones.
- *Fill* inks a pod, and all that are joined to it, side by side, by pods with as many memos for the *To* group. The pointer outlines only the first pod. Off the wall it does nothing.
- The page opens with Routine, and practice hunts are stamped in it.
- The swatches turn with the staff, and show the ferns' colors for all staff. A thumbnail shows each of the three colors, and grays for other counts.

### Pictures and Undo

- *Pictures* lists each group's picture. *Edit* sets *To* and the filter, and *Discard* clears one picture.
- *Reassign* gives a picture to another group, and they swap if that has one. A count that's one of the old group's inks becomes the same ink of the new one. Any other stays, even if it's an ink there.
- *Shred all* and *Discard* ask first. So does *Reassign*, if two different counts in either picture would become one.
- Each stroke, stamp, message, fill, shredding, discard or reassignment is one Undo. One that changes nothing leaves Undo, Redo and a pause alone.
- Undo goes back only 100 steps, and never past a reload or another tab's save.

### The clock

- Where someone faces depends only on their load, their memos and the clock.
- Withdrawing a memo, by *Undo*, *Shred all*, an ink or *Pictures*, stands outside the physics. It puts people where they'd have been without it. Only someone who's left with fewer memos jumps.
- *Pause* and a hidden tab stop the clock for everyone at once, and a reload starts it again. Any change to your drawing ends a pause, even from another tab.

### Hurry

- *Hurry*, the double arrow beside *Pause*, runs the clock six times as fast, and so does H. A tuck then takes a third of a second, even one that's under way or is asked for meanwhile.
- No chair may lose or gain momentum, so the background turns faster too, and a file's speeds are by the office's clock.
- It's enabled while anyone on your own wall has a tuck to finish, seen or not, and never in a hunt. Pressing it ends a pause.
- A hurry ends when nobody has a tuck left, or with a second press, *Pause* or a hunt. Holding H counts as one press.
- It's no change to your drawing, or to how far ahead of the background anyone ends. Neither a reload nor another tab knows of it.

### Strokes

- Only what began a stroke steers it: that finger, that mouse, that pen or the keyboard. Until it ends, another pointer that hovers doesn't even open a file. One that presses on the wall ends it.
- A zoom, a pan, a resize or a scroll of the page ends a stroke by mouse, pen or finger. What it drew stays, as one Undo, and it does no more until it's pressed again. A stroke by keyboard goes on as the camera follows the arrows.
- A finger draws only once it slides or lifts, so one that had only rested when the view moved leaves nothing.
- If the view is gliding to a new zoom, a press that draws stops it where it is, even by Space or Enter.
- If a click or tap closes a dialog, a press on the wall within half a second and 30 pixels of it draws nothing, even if it's then dragged, and is no guess in a hunt.

### Pinches

- If a second finger lands within 300 ms of the first, while that's still down, it's a pinch, however far the first has slid. That holds even if one of them misses the wall, though then it doesn't zoom.
- A pinch leaves no trace on the staff, the saved wall, Undo, Redo or a pause. If the second finger comes later, a stroke that has begun stays.
- So what a finger draws isn't seen or saved until it lifts or the time is up. It keeps the group and the ink that it was drawn with, and is sent even if a hunt has opened meanwhile.

### Hunts

- A link carries each load's picture as it was drawn. It leaves out all staff's memos, unless there are no others.
- A picture whose memos add up to nearly whole turns is hard to see, but a hunt still lists it and a click still finds it.
- The sender is warned if most of a picture is within 14° of staff who have no memos, or if fewer than three loads are left for busywork.
- A tab remembers what was found and which loads were audited, separately for each hunt. After a reload, or on coming back, the score is as it was, and there's no filter, which costs no audit.
- A hunt starts from nothing if its score can't be kept or read, or in a new tab that isn't the browser's duplicate of the old one.

### Saving

- Your wall is saved in the browser as you draw, where a crash can't undo it.
- Tabs share the wall. If two save within a few milliseconds, one change may be lost.
- If the storage is full, the page says so. New memos then last only until a reload or another tab's save, unless a later save succeeds. That's an accepted limit.
- A saved wall that can't be read gives way to the greeting, and its text is kept under "wall.unread".

### The window

- The bar of buttons is below the wall, and never covers it. At 1280 by 800 the page fits without scrolling, and the whole wall is at least 850 pixels wide.
- At any zoom, filter or pixel ratio, no canvas has more than 16,777,216 pixels in windows up to 1440 by 1024. None has a side over 16,384 in windows up to 3008 by 1692.

### Other limits

- A picture that's faint against a filled ground gets no warning, and in a hunt a click anywhere on that ground finds it.
- A link with a wrong letter in it may open as another hunt, with no warning.
- After a zoom by key, the open file isn't that of the person under the mouse until the mouse moves.
- The key ] doesn't work where it's typed with AltGr, as Windows reports that, and nor does 0 where it needs Shift. The filter's buttons still do.
- On a phone that's narrower than 364 pixels, the page scrolls sideways, and at 320 *Hide it for a friend* is cut off.
- In a very large window, such as 5120 by 2880, a filter turns *Meet the staff* into *Step back* while the whole wall is in view. Neither it nor M then does anything.

## What is proved

Each rule here is followed by the lemmas, functions or types whose claims prove it. A name after "app:" is the subject of a claim at the top of app.stet, which limits what may call it. Four gaps apply to them all.

- What's on the screen, which pod a press lands on, and the browser's storage and address bar are only tested.
- Most claims say what a function does with the drawing that it's given. That each control calls it, with the right drawing, is only tested.
- Times are by the office's clock. That it keeps up with your watch, and that *Pause* stops it, are only tested.
- A proof says nothing of code that panics or never ends. The clock would overflow after some 4,000 years, and `Wall.follow` checks on every call that a delivery isn't dated before the last.

### The chairs

- A chair keeps its angular momentum exactly (`Employee.speed`), and turns by exactly its speed in each sixtieth of a second (`turns_by_its_speed`).
- Its speed changes just when the arms move, and the nearer the hands are, the faster it turns (`speed_changes_only_when_arms_move`, `arms_set_the_speed`). That the arms move, and how far, is only tested.
- In the 3D model that a figure is drawn from, a faster chair has its hands nearer (`draw_body`, `body`, `a_faster_chair_is_drawn_with_its_hands_nearer`).
- Only people in nearly the same pose share an image, and someone who's tucking never shares with someone whose arms are out (`cast_of`, `only_like_poses_share_a_sprite`). Keeping and copying the images is only tested.
- Staff with no memos turn in unison (`undisturbed_staff_turn_in_unison`). Those with the same load and as many memos end up facing the same way, which makes a picture crisp (`colleagues_end_in_step`).

### The clock and hurrying

- Only a new frame advances the clock, and it never runs backward (`Stopwatch`, app: `Stopwatch.advance`).
- Only *Hurry* or its key can start a hurry, and never in a hunt (`Stopwatch`, `commands.run`, `office.toggle_hurry`, app: `Stopwatch.hurry`, `office.toggle_hurry`). Which key that is, and that a press does start one, are only tested.
- A hurry runs exactly six times as fast (`Stopwatch.advance`). Hurried or not, a frame counts for at most a quarter of a second.
- It sends, withdraws and saves no memo, and everyone ends as far ahead as if you had waited (`office.toggle_hurry`, `hurrying_keeps_the_picture`, app: `office.follow`).
- A second press, a pause or a hunt ends it, and a press ends a pause just if it starts a hurry (`office.toggle_hurry`, `office.set_paused`, `office.visit`). That it ends by itself is only tested.
- The page knows exactly when anyone has a tuck to finish (`Wall.is_busy`). That the button is enabled just then is only tested.

### Presses

- Only presses on the wall, the memo pad, the keys for Undo and Redo, and loading a save can send or withdraw memos. Staff are seated afresh only as the page loads or its address changes (`commands.run`, app: `Wall.follow`, `office.follow`, `Wall.new`, `office.restaff`, `office.visit`). This doesn't cover which events reach that code, or office.stet, which holds the staff and the clock.
- A stroke starts only with a touch, Space, Enter, or the main button without Shift (`hand.land`, `hand.draw_if_undecided`, `keyboard.press`, app: `grip.begin_stroke`). None starts or goes on in a hunt (`grip.begin_stroke`, `grip.extend_stroke`). Ending a stroke, and that Undo and Redo do nothing in a hunt, are only tested.
- A pointer adds to a stroke only if it began it and the wall hasn't moved, and a key only if the keyboard began it (`hand.steer`, `keyboard.steer`, app: `grip.extend_stroke`). Comparing two views, that a stroke goes on or stays ended when it should, and that a mouse leaves the keyboard's pointer alone during its stroke are only tested.
- While a finger's drawing is held back, it isn't saved and reaches nobody (`stroke.begin`, `stroke.extend`). When it's held back, sent or dropped is only tested.
- A drawing keeps the group and the ink that were chosen as it was drawn (`Mailing.new`, `stroke.write`, `stroke.send_draft`, `stroke.deliver`, app: `Mailing.new`, `stroke.deliver`). That it's delivered at all is only tested.

### Inks and pictures

- Each pod that's reached ends in its tone's ink, or with *Pile on* gains one or two memos, up to 65,535. No other pod or group changes (`Mailing.enter_in`, `Ledger.send`). The inks' counts, which ink is next, and that a stroke piles on only once are only tested.
- A fill reaches just the pods that are joined to its start by the same count, once each (`flood.region`, `Mailing.enter_in`).
- *Pictures* has just the groups with a memo, and *Discard* clears one picture and leaves the rest (`pictures.owners`, `pictures.discard`, `edits.discard`). The list's order is only tested.
- *Reassign* swaps two pictures ink for ink, keeps their shapes and changes no other (`pictures.reassign`, `pictures.converted`). Without a yes it never makes two counts one, and its check for that is exact (`pictures.would_lose_detail`, app: `pictures.reassign`). That it asks just when the check says so is only tested.
- *Shred all* and *Discard* act only after a yes (app: `edits.shred_all`, `edits.discard`). Nothing is discarded or reassigned in a hunt (`edits.discard`, `edits.reassign_if_lossless`, `edits.reassign_despite_loss`). The questions' words, buttons and focus are only tested.

### The wall

- When the drawing changes, everyone gets just the memos that are addressed to them, and keeps their seat and load. Nobody's direction or speed jumps, unless they're left with fewer memos (`Wall.follow`, `office.follow`).
- Each new memo adds exactly two seconds to someone's tucking, and each withdrawn one takes two off what's left. Then their arms are out, at the common speed (`Wall.follow`, `arms_go_out_on_time`).
- A saved wall opens with every memo answered, and each seat has the same load every time (`Wall.new`, `Employee.new`, `reopens_as_it_was`).
- Every pod has a holder of every load, who is its tile through that filter. With no filter, everyone has a tile (`Wall`, `Grid.occupant`, `a_filter_shows_its_picture`, `nobody_is_left_out`).
- A drawing that's written as a link or a saved wall reads back exactly (`reads_back`).
- Canvases that are painted off the screen are at most 4,096 pixels a side (`sheet.spare`, `sheet.resize`, app: `sheet.fit_screen`). That covers those that paint/sheet.stet sizes, as they all are today. The wall's own canvas and the copy that fades it are only tested.

### Hunts

- A friend gets each load's picture as it was drawn, with no busywork on it. All staff's goes to the ferns if there are no others, and is otherwise left out (`a_friend_gets_every_picture`, `Hunt.staff`).
- There, a load's three colors and its background all face at least 55° apart (`inks_stand_apart`). That may not hold for *Pile on*, or on your own wall.
- There's one picture to find for each load that keeps one, and only a blank wall makes no hunt (`Hunt`, `Hunt.new`).
- A click on a picture, through its filter, finds it, and one that's over four pods away doesn't. The hunt is over when all are found (`Hunt.report`, `Hunt.is_over`). A near miss, and whether the eye can see a picture, are only tested.
- A hunter is credited only with pictures that are there, once each. A click is called busywork just when the filter's load has no picture (`Hunt`, `Hunt.report`).
- A score comes back with just the finds and audits that it had. It's ignored if it names a picture twice, or one that isn't there (`a_score_comes_back`, `Hunt.with_score`). That each hunt gets its own score is only tested.
- The hunter's clue is true: anyone with no memos holds a load that has a picture (`Hunt.staff`, `bury`).

## What is only tested

Everything else is only tested, including all that the page draws and says. These are the main tests.

- Three `tested claim`s run all through every page test. They check that the open file belongs to the right wall (hunting.stet), that a hurry never outlasts its tucks (office.stet), and that no canvas is over the limits (paint/sheet.stet).
- A wall that's zoomed, moved, filtered, pointed at and resized is compared with a twin that's left alone, at 31 seats.
- The saved wall is compared with a model, through random strokes, Undo, reloads and another tab's saves. A link or a save that's cut short is refused.
- A pinch leaves no trace, any other touch draws what a mouse would, and the press after a dialog's closing click draws nothing.
- Each tool reaches the right pods, each change is one Undo, and a hurry leaves Undo and the link alone.
- Each load gains at least 20° more than the one before, from 29° for staplers to 250° for ferns. Up to four memos leave it at least 14° out of step.
- Every load's arms are seen to move at three zooms, close-ups are whole in four large windows, and no control lies over the wall in nine windows.
- Busywork hides the pictures, the sender is warned, a dozen hunts keep their scores apart, and all 100,000 names differ.
- The example above goes as it says.

A killed browser, a page that stalls during a pinch, and an emulated pen were only tried by hand.

## Speed

With no GPU, at 1280 by 800, `stet profile` gave about 60 frames a second for the whole wall, even in a hurry. Drawing without a break, crowded zooms and close-ups of tucking staff gave 20 to 35. Filling or reassigning the whole wall takes about a fifth of a second. It hasn't been timed with a GPU or on a phone.

## The code

In site/src/, rules/ has no vars or views, and paint/ draws on the canvas. These files hold the state, and the rest are views, questions and shortcuts.

| File | What it does |
|-|-|
| hand, keyboard | They follow a press from landing to lifting, and the keys on the wall. |
| grip | It knows which of those has hold of the wall. |
| pinch, dialogs | They keep a pinch, or a dialog's double click, from drawing. |
| pad, stroke | They hold the memo pad's settings and the stroke. Each move of a stroke sends one *mailing*. |
| history, edits | They keep Undo's *steps*, and change whole pictures. |
| drawing | It saves the wall, and hears of other tabs. |
| office, viewer | They hold the staff and their clock, and the view of them. |
| hunting, scores | They hold the open hunt, and each hunt's score. |

Each .tests file is named for its subject, and helpers.tests has what they share.

The page uses Stet's look, icons, dialog, menus, toasts, tooltips, shortcuts, extra/undo, extra/gestures, and the zoom rules of extra/zoomable. It leaves out that package's `Zoomable` view and buttons, because here a drag has to draw, the canvas is painted afresh at each zoom, and the buttons share a bar with three others. *Pictures* is a short list with no columns, so it isn't a table.

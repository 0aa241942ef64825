# Reviews

## 2027-01-08, after the Hurry button

I found one small bug, and no panic or slow case. Pods are (column, row), and each case starts on a blank wall.

### What I tried

I drove the built page in Chromium, with mouse, touch and key events and a real clock.

- 300 random steps against a model of my own: strokes and fills in every ink and group, Reassign, Discard, Undo, Redo, Hurry, reloads and hunts. The saved wall and the open file matched after each.
- Hurry by my watch (2.9 s for the staplers' Final), on a phone during a pause, and H under dialogs, in fields and with Caps Lock.
- Pinches that miss the wall or land on a disabled button, quick taps, and strokes that leave the wall or are canceled.
- Two tabs that draw and reload by turns, Back to a stale page, full storage and a killed browser. A kill 200 ms after a dab lost nothing. One at the very instant lost that dab alone.
- Damaged links, a site in a subfolder, odd and 60-letter messages, and ten pictures of noise, which make a link of 210 KB. No step with those took over a quarter of a second.

### Bug

**1. In a very large window, a filter takes away *Meet the staff*.** In a window of 5120 by 2880, filter to the staplers without zooming. The whole wall is in view and *Zoom out* is disabled, so the button should say *Meet the staff* and zoom in, as README.md says. It says *Step back*, and neither it nor M does anything. It's right at 3840 by 2160.

### For the owner to decide

These follow the rules as they're written, or look deliberate, but could hurt a user. The worst is first.

1. ***Reassign* can wipe out a drawing, with no warning.** Fill the wall for the ferns in Routine, and draw from (30, 40) to (100, 40) twice with Pile on. That's a clear line of 3 memos on a ground of 1. Reassign it to the staplers, and all 11,039 pods have 3. The line is gone, and reassigning it back gives a plain wall. Only Undo restores it, and that's lost at a reload. You accepted that a count which is left alone may be an ink of the new group, but you also asked that both shapes be kept exactly. Should it warn when two counts become one?
2. **A faint picture on a filled ground gets no warning.** Fill the wall for the cakes in Routine, and draw that line five times with Pile on. It's 6° from its ground, and can hardly be seen in the hunt, but the sender isn't told. README.md promises a warning within 14° of a picture's "background", which turns out to mean only staff with no memos. The filled ground also counts as picture, so a click in a far corner finds it.
3. **Undo goes back only 100 steps, and nothing says so.** After 105 dabs, Undo leaves the first five. README.md says that only a reload or another tab's save stops *Shred all* and *Discard* from being undone.
4. **All staff's memos change the colors of your own wall.** README.md names this gap. On a first visit, the greeting shows through any load's picture in another color, though the link leaves it out. A stamp for all staff in Final is only 19° from the background through the coffee pots' filter.
5. **A link with one wrong letter can open with no warning.** `#hunt=AajWCA2EBBWABBWABBWEBA3UkhI` is one dab. With `BBa` for its first `BBW`, it still opens as a hunt, though that changes the picture. Links that were cut short were refused.
6. **After a zoom by key, the file isn't that of the person under the mouse** until the mouse moves. With the mouse on (20, 20), I pressed +. The file was for employee 24,462, and the mouse was over 37,331.

## 2027-01-08, a second look

I found two bugs, both of which draw what the user didn't, and no panic or slow case. Pods are (column, row). Each case starts on a blank wall in a window of 1280 by 800, with the brush at size 3 and *To* set to the ferns.

### What I tried

I drove the built page in Chromium, where the review above hadn't looked. Pens, fingers and keyboard layouts were emulated.

- Two inputs at once: a finger or Space with a mouse or pen, a second mouse button, and a zoom in the middle of a stroke.
- Double clicks in the dialogs, Back into a hunt while *Shred all* or *Discard* is asking, and shortcuts with the focus in *To* or *Size*. Nothing was shredded or discarded without a yes.
- What's on the screen: every letter of the font, the frame and the file against the tile under the mouse at three pixel ratios, and widths from 320 to 1440. I couldn't make out the pictures in unfiltered hunts that had one, three or six.
- Storage that's blocked or is cleared while the page is open, *Copy link* over plain HTTP, and links with a query, percent signs or text added.
- Memory through 45 hunts and two minutes of close-up. It didn't keep growing.

### Bugs

**1. A mouse or pen that only hovers draws, while a finger is drawing.** On a touch screen, draw with a finger from (20, 20) to (40, 20), taking over half a second. When it's at (30, 20), move the mouse at (100, 70) with no button down, or hover a pen there. The picture should be the finger's line of 121 pods, since nothing else was pressed. It has 734: the stroke runs across the wall to (100, 70) and back, and is saved so. With *Eraser* on a filled wall, it erases those 734. Undo takes it back, along with the line that was wanted. A hovering mouse also drags a stroke that was begun with Space.

**2. A zoom while the button is down draws a line.** Press the mouse on (20, 20) and hold it. Press +, let the zoom end, move the mouse one pixel, and let go. That should leave the dab's 21 pods, as it does with no zoom. Your ticket on pinches says that "zooming, by a pinch or any other way, never sends a memo". It leaves 148, in a line toward the middle of the wall. It needs no key: press *Step back* in a close-up, and press on the wall while the view is still gliding out. A press of one second that moved one pixel inked 249 pods.

### For the owner to decide

The worst is first.

1. **A double click on a dialog's button draws on the wall behind it.** Stamp the cat on (30, 20), choose *Fill*, open *Pictures*, and double-click *Edit*. The second click fills the wall in the cat's own ink, so only its eyes and nose are left, and that's saved. One Undo brings it back, until a reload. *Keep*, under *Shred all*, does the same, and *Close* under *Hide it for a friend* leaves a dab with the brush. Should the wall ignore a second click whose first closed a dialog?
2. **The bar of buttons can cover a whole picture in a hunt.** On a phone the bar is below the wall, so one can dab at (115, 80) at size 2, which gives `#hunt=AdDsGg2IBA2IBA3UBA`. At 1280 by 800, the ferns' filter then shows what looks like an empty wall, and a click on the picture presses *Meet the staff*. The bar covers about 32 by 4 pods until the hunter zooms in there.
3. **The keys for the filters don't work on some keyboards.** ] does nothing when it's typed with AltGr as Windows reports that, which is how a German or French keyboard types it. Nor does 0 when it needs Shift, as on a French one.
4. **On a narrow phone the page scrolls sideways.** It's 364 pixels wide, so it overflows a little at 360, and at 320 *Hide it for a friend* is cut off. You only asked for 390.

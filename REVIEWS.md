# Reviews

## 2027-01-08, after the Hurry button

I found one small bug, and no panic or slow case. Pods are (column, row), and each case starts on a blank wall.

### What I tried

I drove the built page in Chromium, with mouse, touch and key events and a real clock.

- 300 random steps against a model of my own: strokes and fills in every ink and group, Reassign, Discard, Undo, Redo, Hurry, reloads and hunts. The saved wall and the open file matched after each.
- Hurry by my watch (2.9 s for the staplers' Final), on a phone during a pause, and H under dialogs, in fields and with Caps Lock.
- Pinches that miss the wall or land on a disabled button, quick taps, and strokes that leave the wall or are canceled.
- Two tabs that draw and reload by turns, Back to a stale page, full storage and a killed browser. A kill 200 ms after a dab lost nothing. One at the very instant lost that dab alone.
- Damaged links, a site in a subfolder, odd and 60-letter messages, and ten pictures of noise, which make a link of 210 KB. No step with those took over a quarter of a second.

### Bug

**1. In a very large window, a filter takes away *Meet the staff*.** In a window of 5120 by 2880, filter to the staplers without zooming. The whole wall is in view and *Zoom out* is disabled, so the button should say *Meet the staff* and zoom in, as README.md says. It says *Step back*, and neither it nor M does anything. It's right at 3840 by 2160.

### For the owner to decide

These follow the rules as they're written, or look deliberate, but could hurt a user. The worst is first.

1. ***Reassign* can wipe out a drawing, with no warning.** Fill the wall for the ferns in Routine, and draw from (30, 40) to (100, 40) twice with Pile on. That's a clear line of 3 memos on a ground of 1. Reassign it to the staplers, and all 11,039 pods have 3. The line is gone, and reassigning it back gives a plain wall. Only Undo restores it, and that's lost at a reload. You accepted that a count which is left alone may be an ink of the new group, but you also asked that both shapes be kept exactly. Should it warn when two counts become one?
2. **A faint picture on a filled ground gets no warning.** Fill the wall for the cakes in Routine, and draw that line five times with Pile on. It's 6° from its ground, and can hardly be seen in the hunt, but the sender isn't told. README.md promises a warning within 14° of a picture's "background", which turns out to mean only staff with no memos. The filled ground also counts as picture, so a click in a far corner finds it.
3. **Undo goes back only 100 steps, and nothing says so.** After 105 dabs, Undo leaves the first five. README.md says that only a reload or another tab's save stops *Shred all* and *Discard* from being undone.
4. **All staff's memos change the colors of your own wall.** README.md names this gap. On a first visit, the greeting shows through any load's picture in another color, though the link leaves it out. A stamp for all staff in Final is only 19° from the background through the coffee pots' filter.
5. **A link with one wrong letter can open with no warning.** `#hunt=AajWCA2EBBWABBWABBWEBA3UkhI` is one dab. With `BBa` for its first `BBW`, it still opens as a hunt, though that changes the picture. Links that were cut short were refused.
6. **After a zoom by key, the file isn't that of the person under the mouse** until the mouse moves. With the mouse on (20, 20), I pressed +. The file was for employee 24,462, and the mouse was over 37,331.

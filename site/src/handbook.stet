// The help dialog.
import widgets/dialog
import widgets/shortcuts
import ./commands

pub view Handbook(on.close) {
  <dialog.Dialog class="paper light" aria-label="Staff handbook" on.close={on.close()}>
    // Otherwise the button would take the focus, and scroll the first pages out of sight.
    <h2 tabindex="-1" autofocus>"Staff handbook"</h2>
    <p>
      <b>"1. Rotation. "</b>
      "Every tile is a colleague on a swivel chair, glazed by the way that they face. "
      "All chairs turn four times a minute."
    </p>
    <p>
      <b>"2. Memos. "</b>
      "On getting a memo, staff pull their arms in for two seconds. Angular momentum is company "
      "property and may not be lost, so they speed up. The heavier the load, the more of a turn "
      "they gain. A second memo gains as much again."
    </p>
    <p>
      <b>"3. Discretion. "</b>
      "Staff sit in pods of nine, each with a different load. A filter gives the whole pod to one "
      "of them, so every load can carry a picture of its own."
    </p>
    <p>
      <b>"4. Inks. "</b>
      "Routine, Urgent and Final each set how many memos the To group has in a pod, so each is one "
      "color, however often you go over it. Eraser withdraws them, and Pile on adds one more. "
      "A stamp's second tone takes the next ink. Everyone answers all staff's memos as well as "
      "their own."
    </p>
    <p>
      <b>"5. Fill. "</b>
      "Fill inks a pod, and every pod that's joined to it, side by side, by pods with as many memos "
      "for the To group."
    </p>
    <p>
      <b>"6. Pictures. "</b>
      "Pictures lists what each group keeps, with Routine in pale blue, Urgent in dark blue and "
      "Final in red. Edit returns you to a picture, Discard clears it, and Reassign gives it to "
      "another group, or swaps it for theirs."
    </p>
    <p>
      <b>"7. Deadlines. "</b>
      "Hurry, the double arrow beside Pause, runs the office's clock six times as fast until nobody "
      "has a tuck left. Your picture comes out just the same, only sooner. Staff notice nothing, so "
      "their files show the usual speeds. A second press, Pause or a hunt ends it early."
    </p>
    <p>
      <b>"8. Getting around. "</b>
      "Scroll or pinch to zoom. To move, drag with Shift, the right button or two fingers. "
      "On the wall, the arrow keys point and Space presses."
    </p>
    <shortcuts.Sheet commands={commands.all}/>
    <footer><button on.click={on.close()}>"Noted"</button></footer>
  </dialog.Dialog>
}

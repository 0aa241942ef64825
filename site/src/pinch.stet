// The pinch rule: two fingers that land within 300 ms of each other draw nothing. So what the first
// one draws is only a draft. That's dropped if a second finger comes in time, and is sent once the
// first has lifted or the time is up.
import ./grip
import ./stroke

const pinch_time = 300ms

type Touch = PointerEvent where it.touch

// A finger that's down, and has only just landed. It isn't a `Press`, since it may be off the wall.
var first_finger: Touch? = none
pub live is_possible = @first_finger is not none

// These two hear the whole page, after the wall has had its turn, since half of a pinch may miss
// the wall.
pub fn hear_landing(event: PointerEvent) {
  if not event.touch { return }
  send_draft_if_too_late(event)
  if @first_finger is none {
    @first_finger = event
    wait_for_second_finger()
  } else if stroke.drop_draft() or grip.holder.has_role(:undecided) {
    grip.change_role(:moving)
  }
}

pub fn hear_lift(event: PointerEvent) {
  if @first_finger?.id == event.id { stop_waiting_and_send_draft() }
}

// This is for a finger that has come to rest, and so sends no more events.
action wait_for_second_finger() {
  restart if running

  await sleep(pinch_time)

  // After a stall, a timer can overtake touches that came in time. One longer wait would be used up
  // by the stall too, but each of these lets them through.
  for _ in 0..8 { await sleep(10ms) }
  stop_waiting_and_send_draft()
}

// It goes by when the events happened, since a busy page hears of them late.
pub fn send_draft_if_too_late(event: PointerEvent) {
  first = @first_finger else return
  waited_ms = (event.time_stamp - first.time_stamp).round()
  if waited_ms > F64(pinch_time.ms()) { stop_waiting_and_send_draft() }
}

pub fn stop_waiting_and_send_draft() {
  @first_finger = none
  stroke.send_draft()
}

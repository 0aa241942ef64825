// The staff and their clock.
import ./rules/hunt { Hunt }
import ./rules/ledger { Ledger }
import ./rules/stopwatch { Stopwatch }
import ./rules/wall { Wall }

var home = Wall(Ledger())

// A hunt has a wall of its own, and the staff at home go on turning meanwhile.
var away: Wall? = none

pub live staff = @away else @home
pub var is_paused = false
var clock = Stopwatch()

pub live now = @clock.ticks()
pub live is_hurrying = @clock.is_hurrying
pub live can_hurry = @away is none and @home.is_busy(@now)

// A hurry never outlasts its tucks, or lies in wait through a pause or a hunt.
tested claim if @is_hurrying { @can_hurry and not @is_paused }

task keep_time {
  run while not @is_paused

  var last_frame = await Window.next_frame()
  loop {
    frame = await Window.next_frame()
    @clock.advance(frame - last_frame)
    end_needless_hurry()
    last_frame = frame
  }
}

// This ends a pause, since a memo does nothing that can be seen until time passes.
pub fn follow(sent: Ledger) {
  // A memo that was dated at any other tick would jolt whoever got it.
  claim before Wall.follow(_, _, tick) { tick == (old @clock).ticks() }

  @home.follow(sent, @now)
  @is_paused = false
  end_needless_hurry()
}

// Opens a saved wall, whose memos were all answered before anyone looked.
pub fn restaff(sent: Ledger) { @home = Wall(sent) }

// Shows a hunt's wall, or the one at home again if this is none.
pub fn visit(search: Hunt?) {
  claim search is none or not @clock.is_hurrying

  @away = search.map(it => it.staff())
  end_needless_hurry()
}

pub fn set_paused(is_paused_now: Bool) {
  claim not (@is_paused and @clock.is_hurrying)

  @is_paused = is_paused_now
  if is_paused_now { @clock.end_hurry() }
}

pub fn toggle_hurry() {
  claim if old @clock.is_hurrying or old @away is not none { not @clock.is_hurrying }
  claim @is_paused == (old @is_paused and not @clock.is_hurrying)

  // The press itself moves nobody, and saves nothing.
  claim @clock.ticks() == old @clock.ticks()
  claim never uses Storage

  if @is_hurrying {
    @clock.end_hurry()
  } else if @can_hurry {
    @clock.hurry()
    @is_paused = false
  }
}

fn end_needless_hurry() {
  if not @can_hurry { @clock.end_hurry() }
}

// The person's own drawing, as it's saved and shared with other tabs.
import json
import storage
import ./history
import ./office
import ./rules/greeting { greeting }
import ./rules/ledger { Ledger }

// Earlier versions kept the wall in :local. It stands in until something is saved here.
var earlier_wall = json.try_decode<Ledger>(Storage.get(:local, "wall") else "")

// Only :unsent outlasts a crash of the browser.
live saved = storage.slot(
  "wall",
  @earlier_wall else greeting(),
  area: :unsent,
  on.outside_change: adopt_saved(),
)

// The drawing is whatever was last saved, so a reload has nothing to lose.
pub live sent = @saved.value

// What was stored when this tab last saved, failed to save, or took in another's save.
var known_text = ""

fn stored_text() -> Text { Storage.get(:unsent, "wall") else "" }

task open_saved {
  // A first visit sees the staff answer the greeting.
  is_first_visit = @saved.found is none and @earlier_wall is none
  if is_first_visit { office.follow(@sent) } else { office.restaff(@sent) }
}

// Another tab has saved. The history goes, since Undo would erase that tab's work.
fn adopt_saved() {
  @known_text = stored_text()
  history.forget()
  office.follow(@sent)
}

// A tab that has been frozen may not have heard of another's save. The slot's own `read_again` runs
// a handler, which the claims in hand.stet and commands.stet can't be proved across.
fn catch_up() {
  text = stored_text()
  if text == @known_text { return }
  if json.try_decode<Ledger>(text) is some(newest) and newest != @sent {
    @saved.set(newest)
    adopt_saved()
  }
}

// Changes the drawing, saves it and tells the staff.
pub fn revise(make_change: fn(edit Ledger)) {
  catch_up()
  var revised = copy @sent
  make_change(edit revised)
  if revised == @sent { return }
  @saved.set(revised)
  @known_text = stored_text()
  office.follow(@sent)
}

import json
import test_tabs { BrowserTab, css, role }
import ./helpers { click_seat, open_office, score }
import ./rules/employee { Employee }
import ./rules/ledger { Ledger }
import ./rules/loads { Load }
import ./rules/spin

with test_tabs

test "a blank wall has nothing to share, and the ferns keep a drawing that went to all staff" {
  set_time_limit(120s)
  tab = open_office()
  tab.click("Hide it for a friend")
  expect tab.has_text(role(:dialog), "nothing to hide yet")
  tab.click("Close")
  click_seat(tab, 90, 30)
  tab.click("Hide it for a friend")
  expect tab.texts(css("figcaption")) == ["Ferns"]
  tab.click("Try it yourself")
  expect score(tab) == "0 of 1 found, in 0 audits" and not tab.is_visible(role(:dialog))
}

// What the dialog says about a wall on which each of these loads has one dot.
fn invitation(tab: BrowserTab, loads: [Load], memos: u16) -> Text {
  var sent = Ledger()
  for load in loads { sent.send(:holders(load), 0, copies: memos) }
  tab.store(:unsent, "wall", json.encode(sent))
  if not tab.is_visible(role(:dialog)) { tab.click("Hide it for a friend") }
  tab.texts(role(:dialog)).join("")
}

test "a sender is promised confetti only if three loads are left for busywork" {
  set_time_limit(120s)
  tab = open_office()
  for count in 1..=9 {
    words = invitation(tab, Load.all[..count], 1)
    expect words.contains("only confetti") == (count <= 6)
    expect words.contains("may show through") == (count > 6)
  }
}

test "a sender is told of each picture that can hardly be seen, and of no other" {
  set_time_limit(120s)
  tab = open_office()
  for memos in 1..=13 {
    words = invitation(tab, Load.all, u16(memos))
    for load in Load.all {
      lead = spin.degrees(Employee(load, memos: u16(memos)).facing(0))
      expect words.contains("{load.label} will be hard to see") == (lead < 14.0 or lead > 346.0)
    }
  }

  expect invitation(tab, [:cakes], 5).contains("hard to see")
}

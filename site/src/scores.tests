import test_tabs { BrowserTab, css, wait }
import ./helpers {
  click_seat, ferns_and_coffee, hunt_for_pods, open_office, open_phone, pod_number, score,
}

with test_tabs

fn reload(tab: BrowserTab) {
  tab.reload()
  wait(400ms)
}

fn find_ferns(tab: BrowserTab) {
  tab.click("Show only potted ferns")
  click_seat(tab, 30, 30)
}

test "a score outlasts a reload and a visit to another hunt, but only in its own tab" {
  set_time_limit(120s)
  tab = open_phone(address: ferns_and_coffee())
  tab.click("Show only staplers")
  find_ferns(tab)
  reload(tab)
  expect tab.texts(css(".filters [aria-pressed=true] b")) == ["Everyone"]
  expect score(tab) == "1 of 2 found, in 2 audits"
  expect tab.texts(css("figcaption")) == ["Ferns", "Not found"]
  expect tab.texts(css("button:has(.outcome.found) b")) == ["Ferns"]
  expect tab.texts(css("button:has(.outcome:not(.found)) b")) == ["Staplers"]
  tab.click("Show only staplers")
  expect score(tab) == "1 of 2 found, in 2 audits"

  tab.click("Back to my wall")
  tab.click("Practice hunt")
  expect score(tab) == "0 of 3 found, in 0 audits"
  for _ in 0..2 { tab.back() }
  expect score(tab) == "1 of 2 found, in 2 audits"
  tab.click("Show only coffee pots")
  click_seat(tab, 150, 90)
  reload(tab)
  expect tab.is_visible("Case closed") and tab.has_text(css(".finding"), "Meets expectations")
  expect score(tab) == "2 of 2 found, in 3 audits"
  expect tab.texts(css("figcaption")) == ["Ferns", "Coffee"]
  expect score(open_office(address: ferns_and_coffee())) == "0 of 2 found, in 0 audits"
}

// These hunts hide the same loads, and differ in one pod.
fn lookalike(number: Int) -> Text {
  hunt_for_pods([(:ferns, pod_number(10, 10)), (:coffee, pod_number(number, 30))])
}

test "each of a dozen hunts that look alike has its own score" {
  set_time_limit(300s)
  tab = open_phone()
  for number in 0..12 {
    tab.visit(lookalike(number))
    wait(400ms)
    expect score(tab) == "0 of 2 found, in 0 audits"
    for _ in 0..2 + number % 3 { tab.press("]") }
    if number % 2 == 0 { find_ferns(tab) }
  }

  reload(tab)
  for number in 0..12 {
    tab.visit(lookalike(number))
    found = 1 - number % 2
    expect score(tab) == "{found} of 2 found, in {2 + number % 3 + found} audits"
  }
}

test "a hunt whose score can't be read starts from nothing, and can be played" {
  set_time_limit(120s)
  tab = open_phone(address: ferns_and_coffee())
  find_ferns(tab)
  [key] =
    tab.stored_keys(:session).filter(it => it.starts_with("score/")) else panic("one score is kept")
  for damaged in [
    "coffee stain",
    `{"found":["ferns","ferns"],"audited":["ferns"]}`,
    `{"found":["ferns","cakes"],"audited":["ferns","cakes"]}`,
    `{"found":["ferns"],"audited":["ferns","pianos"]}`,
  ] {
    tab.store(:session, key, damaged)
    reload(tab)
    expect score(tab) == "0 of 2 found, in 0 audits"
  }

  find_ferns(tab)
  reload(tab)
  expect score(tab) == "1 of 2 found, in 1 audit"
}

test "a hunt whose score can't be kept can be played, and then starts from nothing" {
  set_time_limit(120s)
  tab = open_phone(address: ferns_and_coffee())
  tab.click("Show only staplers")
  tab.set_storage_full(true)
  find_ferns(tab)
  expect score(tab) == "1 of 2 found, in 2 audits"
  reload(tab)
  expect score(tab) == "0 of 2 found, in 0 audits"
}

test "Back to an earlier visit shows what the tab has found since, with no filter" {
  set_time_limit(120s)
  tab = open_phone(address: ferns_and_coffee())
  tab.click("Show only staplers")
  tab.visit("/?again{ferns_and_coffee()[1..]}")
  wait(400ms)
  find_ferns(tab)
  tab.back()
  wait(400ms)
  expect score(tab) == "1 of 2 found, in 2 audits"
  expect tab.texts(css(".filters [aria-pressed=true] b")) == ["Everyone"]
}

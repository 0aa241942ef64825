import test_tabs { BrowserTab, css, role, wait }
import ./helpers {
  click_pod, color_at_pod, decline_in_every_way, drag_through_pods, ferns, ferns_and_coffee,
  memos_in_pod, open_for_ferns, open_office, open_phone, question, saved_wall, settle, tally, wall,
  write_to,
}
import ./rules/greeting { greeting }
import ./rules/hunt
import ./rules/ledger { Ledger }
import ./rules/loads { Load }

with test_tabs

fn listed(tab: BrowserTab) -> List<Text> { tab.texts(css("dialog h3")) }

test "the pictures are listed in the To field's order, and a blank wall gets a sentence" {
  set_time_limit(120s)
  tab = open_office()
  tab.click("Pictures")
  expect listed(tab).is_empty() and tab.has_text(css("dialog"), "Nothing is on file yet.")
  tab.click("Close")
  tab.type("Size", "1")
  for column, to in ["Staff with potted ferns", "All staff", "Staff with coffee pots"] {
    tab.type("To", to)
    click_pod(tab, column, 5)
  }

  tab.click("Pictures")
  expect listed(tab) == ["All staff", "Staff with coffee pots", "Staff with potted ferns"]
  expect not tab.has_text(css("dialog"), "Nothing is on file yet.")
  expect [1, 2, 3].map(
    row => tab.attribute(css("article:nth-of-type({row}) > svg > :first-child"), "d") else ""
  ) == ["M1 5h1v1h-1z", "M2 5h1v1h-1z", "M0 5h1v1h-1z"]
}

test "Edit sets To and the filter, and brings a phone back to the wall" {
  set_time_limit(120s)
  tab = open_phone()
  tab.tap(wall)
  write_to(tab, :coffee)
  tab.tap(wall)
  write_to(tab, :ferns)
  tab.resize(390, 500)
  for (name, to, filter) in [
    ("staff with coffee pots", "2", "Coffee"),
    ("all staff", "0", "Everyone"),
  ] {
    tab.click("Pictures")
    tab.click("Edit the picture for {name}")
    expect not tab.is_visible(css("dialog")) and tab.value("To") == to
    expect tab.texts(css(".filters [aria-pressed=true] b")) == [filter]
    expect tab.is_focused(wall) and tab.bounding_box(wall).y >= 0.0
  }
}

test "Discard asks first, and then clears that picture alone, as one step" {
  set_time_limit(120s)
  tab = open_office(saved: none)
  write_to(tab, :ferns)
  click_pod(tab, 5, 5)
  both = saved_wall(tab)
  tab.click("Pause")
  tab.click("Pictures")
  decline_in_every_way(
    tab,
    "Discard",
    () => tab.click("Discard the picture for all staff"),
    () => {
      expect saved_wall(tab) == both and listed(tab) == ["All staff", "Staff with potted ferns"]
      expect tab.count(css("[aria-label=Resume]")) == 1
    },
  )

  tab.click("Discard the picture for all staff")
  tab.click("Discard")
  expect listed(tab) == ["Staff with potted ferns"] and tab.count(css("dialog :focus")) == 1
  expect tally(saved_wall(tab), :all_staff).is_empty()
  expect saved_wall(tab).layer(:holders(:ferns)) == both.layer(:holders(:ferns))
  tab.press("escape")
  expect tab.is_visible("Pause")
  tab.click("Undo")
  expect saved_wall(tab) == both and both.layer(:all_staff) == greeting().layer(:all_staff)
}

test "Back to a hunt takes the list and its question away, and discards nothing" {
  set_time_limit(120s)
  tab = open_phone(address: ferns_and_coffee())
  tab.click("Back to my wall")
  tab.tap(wall)
  tab.click("Pictures")
  tab.click("Discard the picture for all staff")
  tab.back()
  expect not tab.is_visible(css("dialog")) and not tab.is_visible("Pictures")
  expect not saved_wall(tab).is_blank()
}

// The column, row and count of each pod in a load's picture.
fn pods_of(sent: Ledger, load: Load) -> List<(Int, Int, Int)> {
  var pods = List<(Int, Int, Int)>()
  for pod, memos in sent.layer(:holders(load)) {
    if memos > 0 { pods.push((pod % 133, pod / 133, Int(memos))) }
  }

  pods
}

test "Reassign swaps two pictures ink for ink, in one step that's saved and shared" {
  set_time_limit(120s)
  tab = open_office()
  tab.type("Size", "1")
  write_to(tab, :ferns)
  for index, ink in ["Routine", "Urgent", "Final", "Pile on"] {
    tab.click(ink)
    click_pod(tab, 10 + 2 * index, 10)
  }

  for _ in 0..3 { click_pod(tab, 16, 10) }
  write_to(tab, :staplers)
  tab.click("Urgent")
  click_pod(tab, 20, 20)
  tab.click("Show only potted ferns")
  before = saved_wall(tab)
  tab.click("Pictures")
  tab.click("Reassign the picture for staff with potted ferns")
  expect tab.count(role(:menuitem)) == 9 and not tab.has_text(role(:menu), "ferns")
  tab.click("Staff with staplers (swap)")
  tab.click("Close")
  swapped = saved_wall(tab)
  expect pods_of(swapped, :staplers) == [(10, 10, 3), (12, 10, 6), (14, 10, 9), (16, 10, 4)]
  expect pods_of(swapped, :ferns) == [(20, 20, 2)]
  expect tab.value("To") == "1" and tab.texts(css(".filters [aria-pressed=true] b")) == ["Ferns"]
  tab.click("Undo")
  expect saved_wall(tab) == before
  tab.click("Redo")
  tab.reload()
  expect memos_in_pod(tab, :staplers, 14, 10) == 9 and memos_in_pod(tab, :ferns, 20, 20) == 2
  tab.click("Hide it for a friend")
  expect hunt.from_link(tab.value("Link").cut('=').1 else "")?.pictures == swapped
}

test "the greeting can be given to the coffee pots by keyboard, and then edited and discarded" {
  set_time_limit(120s)
  tab = open_office(saved: none)
  tab.press_in("Pictures", "enter")
  expect listed(tab) == ["All staff"]
  for key in ["tab", "tab", "tab", "enter", "down", "enter"] { tab.press(key) }
  expect listed(tab) == ["Staff with coffee pots"]
  expect tab.is_focused("Reassign the picture for staff with coffee pots")
  given = saved_wall(tab)
  expect given.layer(:holders(:coffee)) == greeting().layer(:all_staff).map(memos => 2 * memos)
  expect tally(given, :all_staff).is_empty()
  tab.press("escape")
  write_to(tab, :ferns)
  click_pod(tab, 5, 5)
  both = saved_wall(tab)
  tab.click("Pictures")
  expect listed(tab) == ["Staff with coffee pots", "Staff with potted ferns"]
  tab.click("Edit the picture for staff with coffee pots")
  expect tab.value("To") == "2" and tab.texts(css(".filters [aria-pressed=true] b")) == ["Coffee"]
  tab.click("Pictures")
  tab.click("Discard the picture for staff with coffee pots")
  tab.press("escape")
  expect saved_wall(tab) == both
  tab.click("Discard the picture for staff with coffee pots")
  tab.click("Discard")
  expect listed(tab) == ["Staff with potted ferns"]
  tab.click("Close")
  tab.click("Undo")
  expect saved_wall(tab) == both
}

test "swapping two pictures that are alike leaves Undo, Redo and a pause alone" {
  set_time_limit(120s)
  tab = open_office()
  for load in [Load.staplers, :ferns, :cakes] {
    write_to(tab, load)
    click_pod(tab, 5, 5)
  }

  tab.click("Undo")
  tab.click("Pause")
  tab.click("Pictures")
  tab.click("Reassign the picture for staff with potted ferns")
  tab.click("Staff with staplers (swap)")
  tab.click("Close")
  expect tab.is_visible("Resume") and tab.is_enabled("Redo")
  for _ in 0..2 { tab.click("Undo") }
  expect saved_wall(tab).is_blank()
}

test "giving all staff's picture to the ferns ends a pause, and doesn't move the ferns" {
  set_time_limit(120s)
  tab = open_office()
  tab.click("Show only potted ferns")
  click_pod(tab, 10, 10)
  settle(tab)
  tab.click("Pause")
  wait(400ms)
  before = color_at_pod(tab, 10, 10)
  tab.click("Pictures")
  tab.click("Reassign the picture for all staff")
  tab.click(role(:menuitem, "Staff with potted ferns"))
  tab.click("Close")
  tab.click("Pause")
  wait(400ms)
  expect color_at_pod(tab, 10, 10) == before and tally(saved_wall(tab), :all_staff).is_empty()
}

// The ferns get a line of 3 memos on a ground of 1, which is their Routine. The staplers' is 3.
fn open_with_line_on_ground() -> BrowserTab {
  tab = open_for_ferns()
  tab.click("Fill")
  click_pod(tab, 5, 5)
  for choice in ["Brush", "Pile on"] { tab.click(choice) }
  for _ in 0..2 { drag_through_pods(tab, [(30, 40), (100, 40)]) }
  expect ferns(tab) == [(1, 10_668), (3, 371)]
  tab
}

fn give(tab: BrowserTab, load: Load, to: Str) {
  tab.click("Reassign the picture for staff with {load.label}")
  tab.click(role(:menuitem, to))
}

const yes = css("dialog.confirm button", text: "Reassign")

test "Reassign asks before two counts become one, and only a yes changes anything" {
  set_time_limit(120s)
  tab = open_with_line_on_ground()
  before = saved_wall(tab)
  click_pod(tab, 5, 5)
  for step in ["Undo", "Pause", "Pictures"] { tab.click(step) }
  decline_in_every_way(
    tab,
    "Reassign",
    () => {
      give(tab, :ferns, "Staff with staplers")
      expect tab.has_text(question, "Some detail will be lost")
      expect tab.has_text(question, "Undo can't bring it back after a reload.")
    },
    () => {
      expect saved_wall(tab) == before
      expect tab.is_focused("Reassign the picture for staff with potted ferns")
    },
  )

  tab.click("Close")
  expect tab.is_visible("Resume") and tab.is_enabled("Redo")
  tab.click("Pictures")
  give(tab, :ferns, "Staff with staplers")
  tab.click(yes)
  expect tally(saved_wall(tab), :holders(:staplers)) == [(3, 11_039)] and ferns(tab).is_empty()
  expect tab.is_focused("Reassign the picture for staff with staplers")
  tab.click("Close")
  tab.click("Undo")
  expect saved_wall(tab) == before
}

test "Reassign doesn't ask if the counts stay apart" {
  set_time_limit(120s)
  tab = open_with_line_on_ground()
  tab.click("Pictures")
  give(tab, :ferns, "Staff with coffee pots")
  expect not tab.is_visible(question)
  expect tally(saved_wall(tab), :holders(:coffee)) == [(2, 10_668), (3, 371)]
}

test "a swap asks if it's the other picture that would lose detail" {
  set_time_limit(120s)
  tab = open_with_line_on_ground()
  write_to(tab, :staplers)
  tab.click("Routine")
  click_pod(tab, 5, 5)
  before = saved_wall(tab)
  tab.click("Pictures")
  give(tab, :staplers, "Staff with potted ferns (swap)")
  expect tab.is_visible(question) and saved_wall(tab) == before
  tab.click(yes)
  expect ferns(tab) == [(1, 21)] and tally(saved_wall(tab), :holders(:staplers)) == [(3, 11_039)]
}

test "a double click on a group is no yes, though the question's Reassign opens over it" {
  set_time_limit(120s)
  tab = open_office()
  write_to(tab, :staplers)
  click_pod(tab, 5, 5)
  tab.click("Pile on")
  click_pod(tab, 50, 50)
  before = saved_wall(tab)
  tab.click("Pictures")
  tab.click("Reassign the picture for staff with staplers")
  item = tab.bounding_box(role(:menuitem, "All staff"))
  tab.double_click(role(:menuitem, "All staff"))
  expect tab.bounding_box(yes).overlaps(item) and saved_wall(tab) == before
}

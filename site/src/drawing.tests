// The saved wall, through reloads and what other tabs do.
import json
import random
import test_tabs { BrowserTab, wait }
import ./helpers {
  click_seat, memos_at_seat, middle_seat, open_file, open_office, out_of_step_around_seat,
  pod_number, point_at_pod, point_at_seat, saved_wall, settle, shred, wall,
}
import ./rules/packing
import ./rules/seating { Pod }

with test_tabs

test "a first visit is greeted, and once that's shredded it stays shredded" {
  set_time_limit(120s)
  tab = open_office(saved: none)
  settle(tab)
  expect out_of_step_around_seat(tab, 42, 182) == 9
  shred(tab)
  tab.reload()
  settle(tab)
  expect out_of_step_around_seat(tab, 42, 182) == 0
}

test "a drawing outlasts a reload, and another tab's memos are added to it" {
  set_time_limit(120s)
  tab = open_office()
  click_seat(tab, 30, 30)
  other = open_office()
  click_seat(other, 90, 30)
  other.close()
  wait(400ms)
  expect tab.is_disabled("Undo")
  click_seat(tab, 150, 30)
  tab.reload()
  settle(tab)
  expect [30, 90, 150].map(column => out_of_step_around_seat(tab, column, 30)) == [9, 9, 9]
}

test "a saved wall that can't be read gives way to the greeting" {
  set_time_limit(120s)
  tab = open_office(saved: "coffee stain")
  tab.store(:unsent, "wall", "coffee stain")
  tab.reload()
  settle(tab)
  expect out_of_step_around_seat(tab, 42, 182) == 9
}

test "a saved wall that can't be read is put aside, and not drawn over" {
  set_time_limit(120s)

  // This is a blank wall whose version is 2.
  tab = open_office(saved: `"Atj5Gg"`)
  tab.store(:unsent, "wall", `"Atj5Gg"`)
  tab.reload()
  wait(400ms)
  click_seat(tab, 30, 30)
  expect tab.stored(:local, "wall") == `"Atj5Gg"`
  expect tab.stored(:unsent, "wall.unread") == `"Atj5Gg"`
}

test "a save that can't be read doesn't wipe the wall in a tab that's open" {
  set_time_limit(120s)
  tab = open_office()
  click_seat(tab, 30, 30)
  tab.store(:unsent, "wall", `"Atj5Gg"`)
  expect memos_at_seat(tab, 30, 30) == 1 and tab.is_enabled("Undo")
}

// No test can kill its browser, so this looks at where the wall is kept.
test "a wall that an earlier version saved is opened, and then kept where a crash can't undo it" {
  set_time_limit(120s)
  var drawn = Ledger()
  drawn.send(:all_staff, pod_number(10, 10))
  tab = open_office(saved: none)
  tab.store(:local, "wall", json.encode(packing.pack(drawn)))
  tab.reload()
  wait(400ms)
  expect memos_at_seat(tab, 30, 30) == 1 and open_file(tab).speed == "4.00 rpm"
  tab.type("Size", "1")
  click_seat(tab, 90, 30)
  drawn.send(:all_staff, pod_number(30, 10))
  expect tab.stored(:unsent, "wall") == json.encode(packing.pack(drawn))
}

// A tab that's frozen, or waiting behind the Back button, doesn't hear of this.
fn send_from_another_tab(tab: BrowserTab, pod: Pod, is_heard: Bool) {
  var theirs = saved_wall(tab)
  theirs.send(:all_staff, pod)
  tab.store(:unsent, "wall", json.encode(theirs), is_heard: is_heard)
}

test "a tab that slept through another's save doesn't erase it" {
  set_time_limit(120s)
  tab = open_office()
  send_from_another_tab(tab, pod_number(30, 10), false)
  click_seat(tab, 30, 30)
  tab.reload()
  wait(400ms)
  expect [30, 90].all(column => memos_at_seat(tab, column, 30) == 1)
}

test "a fill stops at what another tab drew, though this one slept through that" {
  set_time_limit(120s)
  tab = open_office()
  tab.click("Fill")
  tab.click("Urgent")
  send_from_another_tab(tab, pod_number(30, 10), false)
  click_seat(tab, 30, 30)
  expect helpers.tally(saved_wall(tab), :all_staff) == [(1, 1), (2, 11_038)]
}

test "a tab that heard of a shredding, and slept through its Undo, doesn't shred again" {
  set_time_limit(120s)
  tab = open_office()
  click_seat(tab, 30, 30)
  drawn = tab.stored(:unsent, "wall")
  tab.store(:unsent, "wall", json.encode(Ledger()))
  tab.store(:unsent, "wall", drawn, is_heard: false)
  click_seat(tab, 90, 30)
  expect [30, 90].all(column => memos_at_seat(tab, column, 30) == 1)
}

test "a stroke outlasts another tab's save and a reload, before it's finished" {
  set_time_limit(120s)
  tab = open_office()
  point_at_seat(tab, 30, 30)
  tab.pointer_down()
  send_from_another_tab(tab, pod_number(30, 10), true)
  point_at_seat(tab, 60, 30)
  tab.reload()
  wait(400ms)
  tab.pointer_up()
  expect [30, 60, 90].all(column => memos_at_seat(tab, column, 30) == 1)
}

test "a stroke that comes back inks a pod that another tab has changed, but piles on only once" {
  set_time_limit(120s)
  tab = open_office()
  tab.click(each("Routine", "Pile on"))
  is_piling = tab.attribute("Pile on", "aria-pressed") == "true"
  point_at_seat(tab, 30, 30)
  tab.pointer_down()
  point_at_seat(tab, 90, 30)
  send_from_another_tab(tab, pod_number(10, 10), true)
  expect memos_at_seat(tab, 30, 30) == if is_piling { 2 } else { 1 }
}

test "memos that couldn't be saved stay on the wall, and are saved once there's room" {
  set_time_limit(120s)
  tab = open_office()
  click_seat(tab, 30, 30)
  tab.set_storage_full(true)
  click_seat(tab, 60, 30)
  tab.click("Dismiss")
  click_seat(tab, 90, 30)
  tab.set_storage_full(false)
  click_seat(tab, 120, 30)
  tab.reload()
  wait(400ms)
  expect [30, 60, 90, 120].all(column => memos_at_seat(tab, column, 30) == 1)
}

type Step = draw | lift | undo | redo | shred | reload | heard_save | unheard_save

// What should be saved, and what Undo and Redo should bring back.
data Model {
  wall: Ledger = Ledger(),
  past: List<Ledger> = [],
  future: List<Ledger> = [],
  is_in_memo: Bool = false,
}

fn Model.begin_step(edit self) {
  @past.push(@wall)
  @future = []
}

fn Model.follow(edit self, step: Step, pod: Pod) {
  match step {
    :draw => {
      if not @is_in_memo { @begin_step() }
      @wall.send(:all_staff, pod)
    }
    :lift => {}
    :undo => if @past.pop() is some(earlier) { @future.push(replace(edit @wall, earlier)) }
    :redo => if @future.pop() is some(later) { @past.push(replace(edit @wall, later)) }
    :shred => {
      @begin_step()
      @wall = Ledger()
    }
    :reload => self = Model { wall: @wall }
    :heard_save | :unheard_save => {
      self = Model { wall: @wall }
      @wall.send(:all_staff, pod)
    }
  }

  @is_in_memo = step == :draw
}

test "whatever two tabs do, in any order, what's saved is every memo that nobody took back" {
  set_time_limit(300s)
  var dice = random.new(each(0..3)), model = Model {}, column = 0, is_down = false
  tab = open_office()
  tab.resize(1000, 600)
  tab.type("Size", "1")
  tab.click("Pile on")
  steps: List<Step> = Step.all + [:draw, :draw, :draw, :undo, :undo, :redo]
  for _ in 0..60 {
    step = steps[dice.below(steps.size)]
    if step == :reload { tab.reload() }
    if is_down and step is :lift | :undo | :redo | :shred | :reload {
      tab.pointer_up()
      is_down = false
    }

    match step {
      :draw => {
        column += 1
        point_at_pod(tab, column, 10)
        if not is_down { tab.pointer_down() }
        is_down = true
      }
      :lift => {}
      :undo => tab.press("ctrl+z")
      :redo => tab.press("ctrl+shift+z")
      :shred => if tab.is_enabled("Shred all") { shred(tab) } else { continue }
      :reload => {
        tab.type("Size", "1")
        tab.click("Pile on")
      }
      :heard_save | :unheard_save =>
        send_from_another_tab(tab, pod_number(column, 10), step == :heard_save)
    }

    model.follow(step, pod_number(column, 10))
    expect packing.pack(saved_wall(tab)) == packing.pack(model.wall)
    if step == :draw {
      (x, y) = middle_seat(column, 10)
      expect memos_at_seat(tab, x, y) == Int(model.wall.memos(:ferns, pod_number(column, 10)))
    }
  }
}

// The desk and its windows.
import test_tabs { BrowserTab, css, open_tab }
import ./player { open_the_doors, send_words, text_of }
import ./story/neighbors as story_neighbors { DraftFile, Neighbor }

with test_tabs

test "a window can be closed, and opened again from the dock" {
  tab = open_tab("/")
  tab.click("Close Read Me")
  expect tab.count(css(".window-note")) == 0
  tab.click("Open Read Me")
  tab.click("Open Read Me")
  expect tab.count(css(".window-note")) == 1 and tab.is_focused(css(".window-note"))
}

test "a window follows its title bar until it's let go, and stays in reach" {
  tab = open_tab("/")
  tab.resize(1280, 720)
  title = css(".window-note h2")
  before = tab.bounding_box(title)
  tab.point_at(title, 50.0, 10.0)
  tab.pointer_down()
  tab.point_at(css("body"), 400.0, 0.0)
  tab.pointer_up()
  tab.point_at(title, 90.0, 20.0)
  after = tab.bounding_box(title)
  expect (after.x.round(), after.y.round()) == (350.0, 46.0)

  tab.resize(1280, 700)
  expect tab.bounding_box(title) == before
}

test "with only a keyboard, any window can be moved across the desk and back" {
  set_time_limit(120s)
  tab = open_tab("/")
  tab.resize(1280, 720)
  desk_box = tab.bounding_box(css("main"))
  for app in App.all.filter(it => it != :memorial) {
    window = css(".window-{app.name}")
    tab.press_in("Open {app.title}", "enter")
    before = tab.bounding_box(window)
    tab.press("tab")
    expect tab.is_focused("Move {app.title} across")
    tab.press("enter")
    after = tab.bounding_box(window)
    far_side = if app == :drafts { desk_box.width - after.width } else { 0.0 }
    expect (after.x - desk_box.x).round() == far_side.round()
    tab.press("enter")
    expect tab.bounding_box(window) == before
  }
}

test "the valve stays under the pointer that drags it" {
  tab = open_tab("/")
  tab.resize(1280, 720)
  pipe = tab.bounding_box(css(".pipe"))
  tab.point_at(css(".pipe"), pipe.width - 1.0, 24.0)
  tab.pointer_down()
  tab.point_at(css(".pipe"), pipe.width / 10.0, 24.0)
  tab.pointer_up()
  nut = tab.bounding_box(css(".nut"))
  expect (nut.x + nut.width / 2.0 - pipe.x - pipe.width / 10.0).abs() < 2.0
  expect text_of(tab, ".stamp") == "Friday, February 14 · 11:52 pm"
}

test "every window fits a phone" {
  tab = open_tab("/")
  tab.resize(360, 720)
  send_words(tab, :walt, "owed the Grange")
  for app in App.all {
    tab.click("Open {app.title}")
    expect not tab.overflows_horizontally(css("html"))
    expect not tab.overflows_horizontally(css(".front .contents"))
  }
}

fn has_one_row_of_files(tab: BrowserTab, count: Int) -> Bool {
  tab.click("Open Drafts")
  boxes = DraftFile.all[..count].map(it => tab.bounding_box(it.file_name))
  boxes.all(it => it.y == boxes[0].y) and not tab.overflows_horizontally(css(".files"))
}

test "on a phone the file tabs stay on one row, with five ticks and the last file" {
  set_time_limit(120s)
  tab = open_tab("/")
  tab.resize(390, 800)
  for to in Neighbor.all {
    send_words(tab, to, "")
    expect has_one_row_of_files(tab, 5)
  }

  open_the_doors(tab)
  expect has_one_row_of_files(tab, 6) and tab.count(css(".files svg")) == 5
}

test "no run of random steps breaks the page" {
  set_time_limit(120s)
  simulate(only: [], () => open_tab("/").run_random_steps(60))
}

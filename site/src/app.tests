import test_tabs { css, open_tab }

with test_tabs

test "a window can be closed, and opened again from the dock" {
  tab = open_tab("/")
  tab.click("Close Read Me")
  expect tab.count(css(".window-note")) == 0
  tab.click("Open Read Me")
  tab.click("Open Read Me")
  expect tab.count(css(".window-note")) == 1 and tab.is_focused(css(".window-note"))
}

test "a window follows its title bar until it's let go, and stays in reach" {
  tab = open_tab("/")
  tab.resize(1280, 720)
  title = css(".window-note h2")
  before = tab.bounding_box(title)
  tab.point_at(title, 50.0, 10.0)
  tab.pointer_down()
  tab.point_at(css("body"), 400.0, 0.0)
  tab.pointer_up()
  tab.point_at(title, 90.0, 20.0)
  after = tab.bounding_box(title)
  expect (after.x.round(), after.y.round()) == (350.0, 46.0)

  tab.resize(1280, 700)
  expect tab.bounding_box(title) == before
}

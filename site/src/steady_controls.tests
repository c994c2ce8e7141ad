// The controls that wind a draft stay under the player's finger.
import json
import test_tabs { BoundingBox, BrowserTab, css, open_blank_tab, wait }
import ./player { text_of }
import ./story/sittings { Sitting }

with test_tabs

fn open_drafts(width: Int, height: Int, explained: [Sitting]) -> BrowserTab {
  tab = open_blank_tab()
  tab.add_touch_screen()
  tab.resize(width, height)
  tab.store(:local, "progress", "\{\"explained\":{json.encode(explained.list())}}")
  tab.visit("/")
  tab.tap("Open Drafts")
  tab
}

// Touches the screen where the middle of this box was, whatever is there now.
fn tap_spot(tab: BrowserTab, spot: BoundingBox) {
  page = tab.bounding_box(css("body"))
  (x, y) = (spot.x + spot.width / 2.0 - page.x, spot.y + spot.height / 2.0 - page.y)
  tab.finger_down(css("body"), x, y)
  tab.finger_up()
}

fn open_teo_at_january(screen: (Int, Int)) -> BrowserTab {
  explained: List<Sitting> = if screen == (360, 640) { [] } else { [:teo_2] }
  tab = open_drafts(screen.0, screen.1, explained)
  tab.tap("teo.txt")
  tab.tap("Jan 31")
  tab
}

test "a second tap where Next edit was goes on by one edit" {
  tab = open_teo_at_january(each((390, 700), (844, 390), (360, 640)))
  tab.hover("Next edit")
  spot = tab.bounding_box("Next edit")
  for key in ["292", "351"] {
    tap_spot(tab, spot)
    wait(1s)
    expect tab.value("Wind the draft") == key
  }
}

test "a tap where Play was pauses the draft in the next sitting" {
  tab = open_teo_at_january(each((390, 700), (844, 390), (360, 640)))
  tab.hover("Play")
  spot = tab.bounding_box("Play")
  tap_spot(tab, spot)
  wait(1s)
  key = tab.value("Wind the draft")
  tap_spot(tab, spot)
  wait(1s)
  expect tab.is_visible("Play") and text_of(tab, ".stamp") == "Friday, March 14 · 2:16 am"
  expect tab.value("Wind the draft") == key
}

// The controls that wind a draft stay under the player's finger.
import test_tabs { BoundingBox, BrowserTab, css, open_blank_tab, wait }
import ./player { save_explaining, store_save, text_of }
import ./rules/drafts
import ./story/insights
import ./story/neighbors { Neighbor }
import ./story/sittings { Sitting }

with test_tabs

fn open_drafts(width: Int, height: Int, explained: [Sitting]) -> BrowserTab {
  tab = open_blank_tab()
  tab.add_touch_screen()
  tab.resize(width, height)
  store_save(tab, save_explaining(explained))
  tab.visit("/")
  tab.tap("Open Drafts")
  tab
}

// Touches the screen where the middle of this box was, whatever is there now.
fn tap_spot(tab: BrowserTab, spot: BoundingBox) {
  page = tab.bounding_box(css("body"))
  (x, y) = (spot.x + spot.width / 2.0 - page.x, spot.y + spot.height / 2.0 - page.y)
  tab.finger_down(css("body"), x, y)
  tab.finger_up()
}

fn open_teo_at_january(screen: (Int, Int)) -> BrowserTab {
  explained: List<Sitting> = if screen == (360, 640) { [] } else { [:teo_2] }
  tab = open_drafts(screen.0, screen.1, explained)
  tab.tap("teo.txt")
  tab.tap("Jan 31")
  tab
}

test "a second tap where Next edit was goes on by one edit" {
  set_time_limit(120s)
  tab = open_teo_at_january(each((390, 700), (844, 390), (360, 640)))
  tab.hover("Next edit")
  spot = tab.bounding_box("Next edit")
  for key in ["292", "351"] {
    tap_spot(tab, spot)
    wait(1s)
    expect tab.value("Wind the draft") == key
  }
}

test "a tap where Play was pauses the draft in the next sitting" {
  set_time_limit(120s)
  tab = open_teo_at_january(each((390, 700), (844, 390), (360, 640)))
  tab.hover("Play")
  spot = tab.bounding_box("Play")
  tap_spot(tab, spot)
  wait(1s)
  key = tab.value("Wind the draft")
  tap_spot(tab, spot)
  wait(1s)
  expect tab.is_visible("Play") and text_of(tab, ".stamp") == "Friday, March 14 · 2:16 am"
  expect tab.value("Wind the draft") == key
}

// These include the tightest of each layout. At 928, one of Walt's dates fits only until it's bold.
const screens = [
  (360, 640), (390, 700), (600, 640), (844, 390), (900, 640), (928, 700), (1366, 768),
]

fn controls(tab: BrowserTab) -> List<BoundingBox> {
  tab.bounding_boxes(css(".pipe, .sittings button, .buttons button"))
}

fn is_within(inner: BoundingBox, outer: BoundingBox) -> Bool {
  outer.x <= inner.x
    and outer.y <= inner.y
    and inner.x + inner.width <= outer.x + outer.width
    and inner.y + inner.height <= outer.y + outer.height
}

test "winding any draft through every sitting leaves the controls where they are, and in sight" {
  set_time_limit(120s)
  (width, height) = screens[each(0..screens.size)]
  tab = open_drafts(width, height, if each(false, true) { insights.turning_points } else { [] })

  // A button shrinks a little under a press, and would otherwise be measured as it grew back.
  tab.set_reduced_motion(true)
  screen = BoundingBox { x: 0.0, y: 0.0, width: F64(width), height: F64(height) }
  for file in Neighbor.all.map(it => it.file()) {
    tab.click(file.file_name)
    places = controls(tab)
    for i, _ in drafts.of(file).stretches {
      tab.click(css(".sittings button:nth-child({i + 1})"))
      expect controls(tab) == places
      tab.click("Next edit")
      expect controls(tab) == places
    }

    frame = tab.bounding_box(css(".window-drafts .contents"))
    expect places.all(it => is_within(it, frame) and is_within(it, screen))
  }
}

test "on every screen the draft shows, and the explanation, its visit and sending can be reached" {
  set_time_limit(120s)
  (width, height) = screens[each(0..screens.size)]
  tab = open_drafts(width, height, insights.turning_points)
  for step in ["teo.txt", "Mar 14", "Send this version…", "Send it", "Open Drafts"] {
    tab.tap(step)
  }

  // Pointing at something fails if it's covered or cut off.
  tab.point_at(css(".sheet"), 20.0, 80.0)
  tab.point_at(css(".insight .eyebrow"), 5.0, 5.0)
  for step in ["Visit Teo with the March 12 invoice…", "Make the visit"] { tab.tap(step) }
  expect text_of(tab, ".visits-left") == "4 visits left"
}

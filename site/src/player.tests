// Steps and questions that the page tests share.
import json
import test_tabs { BrowserTab, css, open_tab }
import ./rules/helpers { moment_with }
import ./story/insights
import ./story/neighbors { Neighbor }

// The simulated browser reports each run of white space as one space.
pub fn text_of(tab: BrowserTab, selector: Str) -> Text { tab.texts(css(selector)).join(" | ") }

// A text as `text_of` would report it.
pub fn squeezed(text: Str) -> Text { text.words().list().join(" ") }

// Opens a neighbor's draft at the first moment that it had these words.
pub fn wind_to(tab: BrowserTab, neighbor: Neighbor, words: Str) {
  tab.click("Open Drafts")
  tab.click(neighbor.file().file_name)
  tab.type("Wind the draft", "{moment_with(neighbor, words)}")
}

pub fn send(tab: BrowserTab, neighbor: Neighbor, words: Str) {
  wind_to(tab, neighbor, words)
  tab.click("Send this version…")
  tab.click("Send it")
}

pub fn send_keystroke(tab: BrowserTab, to: Neighbor, moment: Int) {
  tab.click("Open Drafts")
  tab.click(to.file().file_name)
  tab.type("Wind the draft", "{moment}")
  tab.click("Send this version…")
  tab.click("Send it")
}

// Holds the memorial while some letters are still unsent.
pub fn begin_early(tab: BrowserTab) {
  tab.click("Open Memorial")
  tab.click("Open the doors")
  tab.click("Begin")
}

// Sends each draft as she left it at the end of that day's sitting.
pub fn send_sittings(tab: BrowserTab, sittings: [(Neighbor, Str)]) {
  for (to, day) in sittings {
    tab.click("Open Drafts")
    tab.click(to.file().file_name)
    tab.click(day)
    tab.click("Send this version…")
    tab.click("Send it")
  }
}

// What the Neighbors window says of someone.
pub fn standing(tab: BrowserTab, neighbor: Neighbor) -> Text {
  tab.click("Open Neighbors")
  text_of(tab, "li:nth-child({Int(neighbor) + 1}) :is(.has-read, .answer)")
}

pub fn open_with_all_explained() -> BrowserTab {
  tab = open_tab("/")
  tab.store(:local, "progress", "\{\"explained\":{json.encode(insights.turning_points)}}")
  tab
}

pub fn unfold_visits(tab: BrowserTab, to: Neighbor) {
  tab.click("Open Neighbors")
  fold = "li:nth-child({Int(to) + 1}) .fold"
  if tab.attribute(css(fold), "aria-expanded") == "false" { tab.click(css(fold)) }
}

// Goes by way of Neighbors, to the visit that's named as in "Teo with the March 12 invoice".
pub fn preview_visit(tab: BrowserTab, name: Str) {
  to = Neighbor.all.first_where(it => name.starts_with(it.short_name))
    else panic("no such neighbor")
  unfold_visits(tab, to)
  tab.click(css(".window-neighbors button", text: "Visit {name}…"))
}

pub fn visit(tab: BrowserTab, name: Str) {
  preview_visit(tab, name)
  tab.click("Make the visit")
}

pub fn desk_day(tab: BrowserTab) -> Text { text_of(tab, ".today, .visits-left") }

// Each message's writer and day, and what it says about coming.
pub fn postmarks(tab: BrowserTab) -> List<Text> {
  tab.click("Open Mail")
  List.filled_by(
    tab.count(css(".message")),
    i => text_of(tab, "#message-{i} :is(.about > h3, .about > time, .plan)"),
  )
}

// Reads it off the needle in Neighbors.
pub fn warmth(tab: BrowserTab, neighbor: Neighbor) -> Int? {
  tab.click("Open Neighbors")
  turn = tab.attribute(css("li:nth-child({Int(neighbor) + 1}) .needle"), "transform")
  List.filled_by(12, i => i - 5).first_where(it => turn == "rotate({it * 14 - 7})")
}

pub fn tribute_from(tab: BrowserTab, neighbor: Neighbor) -> Text {
  begin_early(tab)
  for _ in 0..Int(neighbor) { tab.click("Next") }
  text_of(tab, ".caption :is(h3, .words)")
}

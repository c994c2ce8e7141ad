// Steps and questions that the page tests share.
import json
import test_tabs { BrowserTab, css, open_blank_tab }
import ./rules/helpers { moment_with }
import ./story/insights
import ./story/neighbors { Neighbor }
import ./story/sittings { Sitting }

// The simulated browser reports each run of white space as one space.
pub fn text_of(tab: BrowserTab, selector: Str) -> Text { tab.texts(css(selector)).join(" | ") }

// A text as `text_of` would report it.
pub fn squeezed(text: Str) -> Text { text.words().list().join(" ") }

pub fn desk_day(tab: BrowserTab) -> Text { text_of(tab, ".today, .visits-left") }

// A page that's already open takes this for another tab's doing.
pub fn store_save(tab: BrowserTab, save: Str) { tab.store(:local, "progress", save) }

pub fn stored_save(tab: BrowserTab) -> Text? { tab.stored(:local, "progress") }

pub fn open_with_save(save: Str) -> BrowserTab {
  tab = open_blank_tab()
  store_save(tab, save)
  tab.visit("/")
  tab
}

// A new game, but for these changes of mind.
pub fn save_explaining(sittings: [Sitting]) -> Text {
  "\{\"explained\":{json.encode(sittings.list())}}"
}

pub fn open_with_all_explained() -> BrowserTab {
  open_with_save(save_explaining(insights.turning_points))
}

fn open_draft(tab: BrowserTab, to: Neighbor) {
  tab.click("Open Drafts")
  tab.click(to.file().file_name)
}

fn wind_to_key(tab: BrowserTab, to: Neighbor, moment: Int) {
  open_draft(tab, to)
  tab.type("Wind the draft", "{moment}")
}

// Opens a neighbor's draft at the first moment that it had these words.
pub fn wind_to_words(tab: BrowserTab, to: Neighbor, words: Str) {
  wind_to_key(tab, to, moment_with(to, words))
}

fn send_open_version(tab: BrowserTab) {
  tab.click("Send this version…")
  tab.click("Send it")
}

pub fn send_keystroke(tab: BrowserTab, to: Neighbor, moment: Int) {
  wind_to_key(tab, to, moment)
  send_open_version(tab)
}

pub fn send_words(tab: BrowserTab, to: Neighbor, words: Str) {
  send_keystroke(tab, to, moment_with(to, words))
}

// Sends each draft as she left it at the end of that day's sitting.
pub fn send_sittings(tab: BrowserTab, sittings: [(Neighbor, Str)]) {
  for (to, day) in sittings {
    open_draft(tab, to)
    tab.click(day)
    send_open_version(tab)
  }
}

// The selector of someone's row in the Neighbors window.
pub fn row_of(neighbor: Neighbor) -> Text { ".window-neighbors li:nth-child({Int(neighbor) + 1})" }

// What the Neighbors window says of someone.
pub fn standing(tab: BrowserTab, neighbor: Neighbor) -> Text {
  tab.click("Open Neighbors")
  text_of(tab, "{row_of(neighbor)} :is(.has-read, .answer)")
}

// How the needle of someone's gauge is turned.
pub fn needle(tab: BrowserTab, neighbor: Neighbor) -> Text? {
  tab.click("Open Neighbors")
  tab.attribute(css("{row_of(neighbor)} .needle"), "transform")
}

pub fn warmth(tab: BrowserTab, neighbor: Neighbor) -> Int? {
  turn = needle(tab, neighbor)
  List.filled_by(12, i => i - 5).first_where(it => turn == "rotate({it * 14 - 7})")
}

pub fn unfold_visits(tab: BrowserTab, to: Neighbor) {
  tab.click("Open Neighbors")
  fold = css("{row_of(to)} .fold")
  if tab.attribute(fold, "aria-expanded") == "false" { tab.click(fold) }
}

// Goes by way of Neighbors, to the visit that's named as in "Teo with the March 12 invoice".
pub fn preview_visit(tab: BrowserTab, name: Str) {
  to = Neighbor.all.first_where(it => name.starts_with(it.short_name))
    else panic("no such neighbor")
  unfold_visits(tab, to)
  tab.click(css(".window-neighbors button", text: "Visit {name}…"))
}

pub fn visit(tab: BrowserTab, name: Str) {
  preview_visit(tab, name)
  tab.click("Make the visit")
}

// The whole text of each message.
pub fn mail(tab: BrowserTab) -> List<Text> {
  tab.click("Open Mail")
  tab.texts(css(".message"))
}

// Each message's writer and day, and what it says about coming.
pub fn postmarks(tab: BrowserTab) -> List<Text> {
  tab.click("Open Mail")
  List.filled_by(
    tab.count(css(".message")),
    i => text_of(tab, "#message-{i} :is(.about > h3, .about > time, .plan)"),
  )
}

// Presses the button under the message at this position.
pub fn ask_to_take_back(tab: BrowserTab, position: Int) {
  tab.click("Open Mail")
  tab.click(css("#message-{position} button", text: "Take this back…"))
}

pub fn take_back(tab: BrowserTab, position: Int) {
  ask_to_take_back(tab, position)
  tab.click("Take it back")
}

// If any letter is unsent, this leaves the page asking whether to begin.
pub fn open_the_doors(tab: BrowserTab) {
  tab.click("Open Memorial")
  tab.click("Open the doors")
}

// Holds the memorial while some letters are still unsent.
pub fn begin_early(tab: BrowserTab) {
  open_the_doors(tab)
  tab.click("Begin")
}

// What the memorial shows at one chair, or at its end.
pub data Caption { heading: Text, paragraphs: List<Text> }

pub fn Caption.words(self) -> Text { @paragraphs.join(" ") }

pub fn caption(tab: BrowserTab) -> Caption {
  Caption { heading: text_of(tab, ".caption h3"), paragraphs: tab.texts(css(".caption .words")) }
}

pub data Proceedings { tributes: List<Caption>, ending: Caption }

pub fn Proceedings.from(self, neighbor: Neighbor) -> Caption { @tributes[Int(neighbor)] }

pub fn Proceedings.headings(self) -> List<Text> {
  @tributes.map(it => it.heading) + [@ending.heading]
}

// Goes from the memorial's first chair to its end.
pub fn sit_through(tab: BrowserTab) -> Proceedings {
  var tributes = List<Caption>()
  for _ in Neighbor.all {
    tributes.push(caption(tab))
    tab.click("Next")
  }

  Proceedings { tributes, ending: caption(tab) }
}

pub fn attend_early(tab: BrowserTab) -> Proceedings {
  begin_early(tab)
  sit_through(tab)
}

// The doors are open by now.
pub fn ask_to_choose_again(tab: BrowserTab) {
  tab.click("Open Memorial")
  _ = sit_through(tab)
  tab.click("Choose again…")
}

pub fn choose_again(tab: BrowserTab) {
  ask_to_choose_again(tab)
  tab.click("Take them back")
}

// Steps and questions that the page tests share.
import test_tabs { BrowserTab, css }
import ./rules/helpers { moment_with }
import ./story/neighbors { Neighbor }

// The simulated browser reports each run of white space as one space.
pub fn text_of(tab: BrowserTab, selector: Str) -> Text { tab.texts(css(selector)).join(" | ") }

// A text as `text_of` would report it.
pub fn squeezed(text: Str) -> Text { text.words().list().join(" ") }

// Opens a neighbor's draft at the first moment that it had these words.
pub fn wind_to(tab: BrowserTab, neighbor: Neighbor, words: Str) {
  tab.click("Open Drafts")
  tab.click(neighbor.file().file_name)
  tab.type("Wind the draft", "{moment_with(neighbor, words)}")
}

pub fn send(tab: BrowserTab, neighbor: Neighbor, words: Str) {
  wind_to(tab, neighbor, words)
  tab.click("Send this version…")
  tab.click("Send it")
}

// Holds the memorial while some letters are still unsent.
pub fn begin_early(tab: BrowserTab) {
  tab.click("Open Memorial")
  tab.click("Open the doors")
  tab.click("Begin")
}

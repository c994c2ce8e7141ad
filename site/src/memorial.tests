// Opening the doors, and going round the five chairs.
import test_tabs { BrowserTab, css, open_tab, wait }
import ./player {
  attend_early, begin_early, caption, desk_day, open_the_doors, open_with_all_explained,
  send_sittings, send_words, sit_through, squeezed, text_of, visit,
}
import ./rules/helpers
import ./story/tributes { Tribute }

with test_tabs

test "the kindest letters fill every chair" {
  tab = open_tab("/")
  for (to, words) in helpers.kindest_letters { send_words(tab, to, words) }
  tab.click("Open Memorial")
  expect text_of(tab, ".words").ends_with("sent 5 letters, and 5 people are coming.")
  tab.click("Open the doors")
  expect text_of(tab, ".words").starts_with("“Excuse the hat.")
  expect tab.count(css(".guest")) == 5 and tab.count(css(".guest-june.speaking")) == 1
  expect tab.count(css(".hat")) == 1 and text_of(tab, ".today") == "Saturday, October 18, 2003"
  expect sit_through(tab).ending.heading == "5 of the 5 came"
}

test "each neighbor gives the tribute that their own reading led to" {
  tab = open_tab("/")
  send_words(tab, :walt, "Go and show Teo")
  memorial = attend_early(tab)
  for tribute in [
    Tribute.june_plain,
    :teo_her_joint,
    :pym_away_her_joint,
    :walt_go_tell,
    :rao_away,
  ] {
    words = squeezed(tribute.words())
    expect memorial.from(tribute.from).words()
      == if tribute.is_present { "“{words}”" } else { words }
  }
}

test "those who stay away leave an empty chair" {
  tab = open_tab("/")
  send_words(tab, :june, "Dayton")
  send_words(tab, :walt, "cribbage")
  tab.click("Open Memorial")
  expect text_of(tab, ".words").ends_with("sent 2 letters, and 1 person is coming.")
  begin_early(tab)
  expect text_of(tab, ".words").contains("Get a mourner from Dayton.")
  expect [".guest", ".guest-walt", ".speaking"].map(it => tab.count(css(it))) == [1, 1, 0]
  expect sit_through(tab).headings() == [
    "June's chair is empty",
    "Teo's chair is empty",
    "Mrs. Pym's chair is empty",
    "Walt Brandvold stands up",
    "Dr. Rao's chair is empty",
    "1 of the 5 came",
  ]
}

test "Teo doesn't bring back a wrench that his letter never asked for" {
  tab = open_tab("/")
  send_words(tab, :teo, "You made a bad joint")
  chair = attend_early(tab).from(:teo).words()
  expect chair == squeezed(Tribute.teo_away_bad_joint.words()) and not chair.contains("wrench")
}

test "letters can be sent until the memorial has really begun" {
  tab = open_tab("/")
  open_the_doors(tab)
  tab.press("escape")
  tab.click("Not yet")
  expect tab.is_visible("Send this version…")
  begin_early(tab)
  tab.reload()
  expect not tab.is_visible("Send this version…")
}

test "her letter to the player turns up after the memorial, and goes on choosing again" {
  tab = open_tab("/")
  expect not tab.is_visible("kiddo.txt")
  _ = attend_early(tab)
  tab.click("There's one more file")
  wait(1m)
  expect tab.is_visible("kiddo.txt") and text_of(tab, ".paper").ends_with("Love, Do")
  expect text_of(tab, ".stamp") == "Wednesday, October 8 · 5:26 am"
  tab.click("Choose again…")
  tab.click("Take them back")
  expect not tab.is_visible("kiddo.txt") and text_of(tab, ".paper").starts_with("June,")
}

test "from the end, Enter on Back goes back to the first chair and stays there" {
  tab = open_tab("/")
  _ = attend_early(tab)
  for _ in 0..2 { tab.press("shift+tab") }
  for name in ["Dr. Rao", "Walt", "Mrs. Pym", "Teo", "June", "June"] {
    tab.press("enter")
    wait(1s)
    expect caption(tab).heading.starts_with(name) and tab.is_focused("Back")
  }

  expect tab.is_disabled("Back")
}

// This goes from each of the memorial's six steps to each other.
test "Enter keeps going the way that the player chose, from any chair" {
  set_time_limit(120s)
  tab = open_tab("/")
  begin_early(tab)
  expect tab.is_focused("Next")
  headings = sit_through(tab).headings()
  var step = 5
  for goal in List.filled_by(36, i => [i / 6, i % 6]).flat_map(it => it) {
    if goal == step { continue }
    is_back = goal < step
    tab.focus(if is_back { "Back" } else { "Next" })
    while step != goal {
      tab.press("enter")
      step += if is_back { -1 } else { 1 }
      onward = if step == 5 { "There's one more file" } else { "Next" }
      expect caption(tab).heading == headings[step]
      expect tab.is_focused(if is_back { "Back" } else { onward })
    }
  }
}

test "with nothing sent, one guest helps to fold the chairs" {
  tab = open_tab("/")
  ending = attend_early(tab).ending
  expect ending.heading == "1 of the 5 came"
  expect ending.words().starts_with("Two of you fold the chairs.")
}

test "if June stays away too, the player folds the chairs alone" {
  tab = open_tab("/")
  send_sittings(tab, [(:june, "Jun 18")])
  ending = attend_early(tab).ending
  expect ending.heading == "0 of the 5 came"
  expect ending.words().starts_with("You fold the chairs by yourself.")
}

fn windows_in_sight(tab: BrowserTab) -> List<Str> {
  ["Drafts", "Mail", "Memorial"].filter(title => tab.is_visible("Close {title}"))
}

test "the memorial has the screen to itself, and keeps its place until it's closed" {
  tab = open_tab("/")
  tab.resize(1280, 720)
  begin_early(tab)
  for _ in 0..2 { tab.click("Next") }
  expect windows_in_sight(tab) == ["Memorial"]
  tab.click("Open Mail")
  expect windows_in_sight(tab) == ["Drafts", "Mail"]
  tab.click("Open Memorial")
  expect caption(tab).heading == "Mrs. Pym's chair is empty"

  if each(true, false) { tab.click("Close Memorial") } else { tab.reload() }
  tab.click("Open Memorial")
  expect caption(tab).heading == "June Albrecht stands up"
}

test "nobody has had a night or more to think over Saturday's letters" {
  set_time_limit(120s)
  tab = open_with_all_explained()
  send_sittings(tab, [(:june, "May 26")])
  for record in [
    "March 25 invoice",
    "May 24 calendar entry",
    "June 17 calendar entry",
    "September 23 invoice",
  ] {
    visit(tab, "June with the {record}")
  }

  send_sittings(tab, [(:walt, "Feb 6")])
  visit(tab, "Walt with the May 6 invoice")
  expect desk_day(tab) == "Saturday, October 18, 2003 | 0 visits left"
  send_sittings(tab, [(:rao, "Jul 8"), (:teo, "Apr 9")])
  reply = tab.texts(css(".message > p")).filter(it => it.contains("a great many families")).join("")
  memorial = attend_early(tab)
  (speech, chair) = (memorial.from(:june), memorial.from(:walt))

  expect speech.heading == "June Albrecht stands up" and chair.heading == "Walt's chair is empty"
  expect speech.words().starts_with("“There was a morning in February")
  expect chair.words().starts_with("The blinds") and not reply.is_empty()
  said = "{speech.words()} {chair.words()} {reply}"
  expect ["all week", "for days", "slept"].filter(it => said.contains(it)).is_empty()
}

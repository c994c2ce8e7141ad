// Choosing again, and what that does to a question left open in another tab.
import test_tabs { BrowserTab, css, open_tab }
import ./player {
  ask_to_choose_again, ask_to_take_back, begin_early, caption, choose_again, desk_day,
  open_the_doors, open_with_all_explained, postmarks, preview_visit, send_sittings, send_words,
  take_back, text_of, visit,
}

with test_tabs

test "choosing again forgets the letters, and keeps what was worked out" {
  tab = open_tab("/")
  tab.click("May 26")
  tab.click("Check the dates")
  tab.click(css("#day-24 .guess button"))
  send_words(tab, :june, "Dayton")
  begin_early(tab)
  choose_again(tab)
  expect tab.is_visible("Send this version…") and tab.count(css(".no-mail")) == 1
  expect text_of(tab, ".explained") == "1 of 19 changes of mind explained"
  begin_early(tab)
  expect caption(tab).heading == "June Albrecht stands up"
}

const nothing_taken = "Nothing was taken back. You had already chosen again in another tab."
const doors_shut = "The doors weren't opened. You have chosen again in another tab since then."

test "an old Choose again takes nothing from the next week, even once its doors are open" {
  (first, second) = (open_with_all_explained(), open_tab("/"))
  begin_early(first)
  ask_to_choose_again(second)
  choose_again(first)
  send_sittings(first, [(:june, "Feb 14"), (:teo, "Mar 14")])
  visit(first, "June with the May 24 calendar entry")
  earlier = postmarks(first)
  is_held = each(false, true)
  if is_held { begin_early(first) }

  second.click("Take them back")
  expect earlier.size == 5 and postmarks(first) == earlier and postmarks(second) == earlier
  expect second.is_visible(nothing_taken)
  today = if is_held { "Saturday, October 18, 2003" } else { "Tuesday, October 14, 2003" }
  expect text_of(first, ".today") == today and text_of(second, ".today") == today
}

test "an old Begin doesn't open the doors on the next week" {
  (first, second) = (open_with_all_explained(), open_tab("/"))
  open_the_doors(first)
  begin_early(second)
  choose_again(second)
  send_sittings(second, [(:june, "Feb 14")])

  first.click("Begin")
  for tab in [first, second] {
    expect desk_day(tab) == "Monday, October 13, 2003 | 5 visits left"
  }

  expect first.is_visible(doors_shut) and postmarks(first).size == 1
}

// Everything that the page asks before it changes the save.
table Question             | yes: Str {
  choose_again_at_memorial | "Take them back"
  choose_again_in_drafts   | "Take them back"
  begin                    | "Begin"
  take_back                | "Take it back"
  send                     | "Send it"
  visit                    | "Make the visit"
}

// June has had her letter by now.
fn ask(tab: BrowserTab, question: Question) {
  match question {
    :choose_again_at_memorial => {
      begin_early(tab)
      ask_to_choose_again(tab)
    }
    :choose_again_in_drafts => {
      begin_early(tab)
      for step in ["Open Drafts", "kiddo.txt", "Choose again…"] { tab.click(step) }
    }
    :begin => open_the_doors(tab)
    :take_back => ask_to_take_back(tab, 0)
    :send => for step in ["Open Drafts", "walt.txt", "Send this version…"] { tab.click(step) }
    :visit => preview_visit(tab, "June with the May 24 calendar entry")
  }
}

type Stage = untouched | under_way | doors_open

test "no old question wipes or ends a later week, however far that has got" {
  set_time_limit(120s)
  question = Question.all[each(0..Question.all.size)]
  (weeks, stage) = (each(1, 2), each(Stage.untouched, Stage.under_way, Stage.doors_open))
  (asking, playing) = (open_with_all_explained(), open_tab("/"))
  send_sittings(asking, [(:june, "Feb 14")])
  ask(asking, question)
  for _ in 0..weeks {
    if not playing.is_visible("kiddo.txt") { begin_early(playing) }
    choose_again(playing)
  }

  // The new week begins just as the old one did, so its letters can't tell the two apart.
  if stage != :untouched { send_sittings(playing, [(:june, "Feb 14")]) }
  if stage == :doors_open { begin_early(playing) }
  earlier = postmarks(playing)

  asking.click(question.yes)
  expect postmarks(playing).starts_with(earlier)
  expect playing.is_visible("kiddo.txt") == (stage == :doors_open)
  expect postmarks(playing) != earlier or asking.count(css(".toast")) == 1
}

test "Begin still opens the doors if another tab has only played on in the same week" {
  (asking, playing) = (open_with_all_explained(), open_tab("/"))
  open_the_doors(asking)
  send_sittings(playing, [(:june, "Feb 14")])
  if each(false, true) { take_back(playing, 0) }

  asking.click("Begin")
  expect caption(asking).heading == "June Albrecht stands up"
  expect asking.count(css(".toast")) == 0
}

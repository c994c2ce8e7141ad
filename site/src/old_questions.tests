// Questions that are left open in one tab, while another chooses again.
import test_tabs { BrowserTab, css, open_tab }
import ./player {
  begin_early, desk_day, open_with_all_explained, postmarks, send_sittings, text_of, visit,
}
import ./story/neighbors { Neighbor }

with test_tabs

const nothing_taken = "Nothing was taken back. You had already chosen again in another tab."
const doors_shut = "The doors weren't opened. You have chosen again in another tab since then."

fn ask_to_choose_again(tab: BrowserTab) {
  tab.click("Open Memorial")
  for _ in Neighbor.all { tab.click("Next") }
  tab.click("Choose again…")
}

fn choose_again(tab: BrowserTab) {
  ask_to_choose_again(tab)
  tab.click("Take them back")
}

fn ask_to_begin(tab: BrowserTab) {
  tab.click("Open Memorial")
  tab.click("Open the doors")
}

test "an old Choose again takes nothing from the next week, even once its doors are open" {
  (first, second) = (open_with_all_explained(), open_tab("/"))
  begin_early(first)
  ask_to_choose_again(second)
  choose_again(first)
  send_sittings(first, [(:june, "Feb 14"), (:teo, "Mar 14")])
  visit(first, "June with the May 24 calendar entry")
  earlier = postmarks(first)
  is_held = each(false, true)
  if is_held { begin_early(first) }

  second.click("Take them back")
  expect earlier.size == 5 and postmarks(first) == earlier and postmarks(second) == earlier
  expect text_of(second, ".toast") == nothing_taken
  today = if is_held { "Saturday, October 18, 2003" } else { "Tuesday, October 14, 2003" }
  expect text_of(first, ".today") == today and text_of(second, ".today") == today
}

test "an old Begin doesn't open the doors on the next week" {
  (first, second) = (open_with_all_explained(), open_tab("/"))
  ask_to_begin(first)
  begin_early(second)
  choose_again(second)
  send_sittings(second, [(:june, "Feb 14")])

  first.click("Begin")
  for tab in [first, second] {
    expect desk_day(tab) == "Monday, October 13, 2003 | 5 visits left"
  }

  expect text_of(first, ".toast") == doors_shut and postmarks(first).size == 1
}

// Finding a visit, making it, and being told why it can't be made.
import test_tabs { css, open_tab }
import ./player {
  begin_early, desk_day, mail, open_the_doors, open_with_all_explained, postmarks, preview_visit,
  row_of, send_sittings, send_words, sit_through, squeezed, text_of, unfold_visits, visit,
}
import ./rules/helpers
import ./story/events
import ./story/invoices
import ./story/neighbors { Neighbor }
import ./story/remarks

with test_tabs

test "explaining a change of mind offers its visit, which waits for a letter and ends the day" {
  tab = open_tab("/")
  tab.click("Open Neighbors")
  tab.click("Jun 18")
  expect tab.count(css(".visit, .fold")) == 0
  expect desk_day(tab) == "Monday, October 13, 2003 | 5 visits left"

  tab.click("Check the dates")
  tab.click(css("#day-17 .guess button"))
  offer = "Visit June with the June 17 calendar entry…"
  unfold_visits(tab, :june)
  expect tab.texts(css(".visit button")) == [offer, offer]
  tab.click("Close Neighbors")
  expect tab.is_disabled(offer) and text_of(tab, ".visit-refusal") == "Send June a letter first."

  send_sittings(tab, [(:june, "Jun 18")])
  tab.click(offer)
  expect text_of(tab, ".cost") == "It will take the rest of Monday, and leave you 4 more visits."
  tab.click("Make the visit")
  expect text_of(tab, ".front h2") == "Mail" and tab.count(css(".message")) == 2
  expect desk_day(tab) == "Tuesday, October 14, 2003 | 4 visits left"
  expect tab.is_disabled(offer) and text_of(tab, ".visit-refusal") == "June has already seen it."
}

test "the Read Me tells of visits" {
  expect text_of(open_tab("/"), ".window-note li").contains("one visit a day, through Friday.")
}

test "every visit shows its whole record first, and backing out takes no time" {
  set_time_limit(120s)
  tab = open_with_all_explained()
  for to in Neighbor.all { send_words(tab, to, "") }
  for exhibit in helpers.every_visit() {
    record = exhibit.record
    preview_visit(tab, "{exhibit.reader.short_name} with {invoices.name_of(record)}")
    shown = text_of(tab, "dialog .record")
    expect shown.contains("{events.day_of(record)}, 2003") and shown.contains(record.title)
    expect shown.contains(squeezed(remarks.about(record)))
    if invoices.for_event(record) is some(invoice) {
      expect shown.contains(invoice.stamp) and tab.count(css("dialog .sums dd")) == 3
    }

    tab.click("Not today")
  }

  expect desk_day(tab) == "Monday, October 13, 2003 | 5 visits left"
}

test "opening the doors skips to Saturday, and ends the visits" {
  tab = open_with_all_explained()
  send_words(tab, :june, "")
  tab.click("Open Memorial")
  expect text_of(tab, ".skipping")
    == "Opening the doors skips to Saturday. You still have time for 5 visits."
  begin_early(tab)
  tab.click("Open Neighbors")
  expect desk_day(tab) == "Saturday, October 18, 2003 | 0 visits left"
  var disabled = 0
  for to in Neighbor.all {
    unfold_visits(tab, to)
    disabled += tab.count(css(".window-neighbors .visit button[disabled]"))
    expect tab.texts(css(".visit-refusal"))
      .all(it => it == "It's Saturday, and too late for visits.")
  }

  expect disabled == 19
}

test "two tabs can't both show someone the same record" {
  (first, second) = (open_with_all_explained(), open_tab("/"))
  send_words(first, :teo, "")
  preview_visit(second, "Teo with the April 29 invoice")
  visit(first, "Teo with the April 29 invoice")
  expect text_of(second, ".cost") == "Teo has already seen it."
  second.click("Make the visit")
  expect second.is_visible("That visit wasn't made, because of something you did in another tab.")
  expect desk_day(second) == "Tuesday, October 14, 2003 | 4 visits left"
}

test "a phone shows the day, and has room for a visit" {
  set_time_limit(120s)
  tab = open_with_all_explained()
  tab.resize(360, 720)
  send_words(tab, :pym, "")
  preview_visit(tab, "Mrs. Pym with the August 16 invoice")
  for part in ["html", "dialog", ".front .contents"] {
    expect not tab.overflows_horizontally(css(part))
  }

  tab.click("Make the visit")
  expect tab.is_visible("Tuesday, October 14, 2003") and tab.is_visible("4 visits left")
}

const last_letters: List<(Neighbor, Str)> = [
  (:june, "Sep 26"), (:teo, "Jul 23"), (:pym, "Aug 17"), (:walt, "Sep 4"), (:rao, "Aug 21"),
]

test "a week runs out in every tab, outlasts a reload, and can be chosen again" {
  set_time_limit(120s)
  tab = open_with_all_explained()
  send_sittings(tab, last_letters[..4])
  visit(tab, "Teo with the March 12 invoice")
  visit(tab, "Walt with the September 2 calendar entry")
  visit(tab, "Walt with the June 24 calendar entry")
  visit(tab, "June with the May 24 calendar entry")
  second = open_tab("/")
  preview_visit(second, "June with the September 23 invoice")
  expect desk_day(second) == "Friday, October 17, 2003 | 1 visit left"
  visit(tab, "Mrs. Pym with the May 20 invoice")
  expect desk_day(tab) == "Saturday, October 18, 2003 | 0 visits left"

  send_sittings(tab, last_letters[4..])
  earlier = mail(tab)
  expect postmarks(tab).has("Dr. Nalini Rao | Saturday, October 18")
  second.click("Make the visit")
  for it in [tab, second] {
    unfold_visits(it, :rao)
    expect it.count(css("{row_of(:rao)} .visit button[disabled]")) == 3
    expect it.texts(css("{row_of(:rao)} .visit-refusal"))[0]
      == "It's Saturday, and too late for visits."
  }

  tab.reload()
  expect mail(tab) == earlier
  open_the_doors(tab)
  expect sit_through(tab).ending.heading == "4 of the 5 came"

  tab.click("Choose again…")
  tab.click("Take them back")
  expect desk_day(tab) == "Monday, October 13, 2003 | 5 visits left"
  expect text_of(tab, ".explained") == "19 of 19 changes of mind explained"
  send_sittings(tab, last_letters)
  visit(tab, "Teo with the March 12 invoice")
  visit(tab, "Walt with the September 2 calendar entry")
  visit(tab, "Dr. Rao with the August 21 calendar entry")
  open_the_doors(tab)
  expect sit_through(tab).ending.heading == "5 of the 5 came"
}

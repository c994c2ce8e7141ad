// Finding a visit, making it, and being told why it can't be made.
import json
import random
import test_tabs { BrowserTab, css, open_tab }
import ./player {
  begin_early, desk_day, open_with_all_explained, open_with_save, preview_visit, row_of,
  send_sittings, send_words, squeezed, take_back, text_of, unfold_visits, visit,
}
import ./rules/helpers
import ./story/events
import ./story/insights
import ./story/invoices
import ./story/neighbors { Neighbor }
import ./story/remarks

with test_tabs

test "explaining a change of mind offers its visit, which waits for a letter and ends the day" {
  tab = open_tab("/")
  tab.click("Open Neighbors")
  tab.click("Jun 18")
  expect tab.count(css(".visit, .fold")) == 0
  expect desk_day(tab) == "Monday, October 13, 2003 | 5 visits left"

  tab.click("Check the dates")
  tab.click(css("#day-17 .guess button"))
  offer = "Visit June with the June 17 calendar entry…"
  unfold_visits(tab, :june)
  expect tab.texts(css(".visit button")) == [offer, offer]
  tab.click("Close Neighbors")
  expect tab.is_disabled(offer) and text_of(tab, ".visit-refusal") == "Send June a letter first."

  send_sittings(tab, [(:june, "Jun 18")])
  tab.click(offer)
  expect text_of(tab, ".cost") == "It will take the rest of Monday, and leave you 4 more visits."
  tab.click("Make the visit")
  expect text_of(tab, ".front h2") == "Mail" and tab.count(css(".message")) == 2
  expect desk_day(tab) == "Tuesday, October 14, 2003 | 4 visits left"
  expect tab.is_disabled(offer) and text_of(tab, ".visit-refusal") == "June has already seen it."
}

test "the Read Me tells of visits" {
  expect text_of(open_tab("/"), ".window-note li").contains("one visit a day, through Friday.")
}

test "every visit shows its whole record first, and backing out takes no time" {
  set_time_limit(120s)
  tab = open_with_all_explained()
  for to in Neighbor.all { send_words(tab, to, "") }
  for exhibit in helpers.every_visit() {
    record = exhibit.record
    preview_visit(tab, "{exhibit.reader.short_name} with {invoices.name_of(record)}")
    shown = text_of(tab, "dialog .record")
    expect shown.contains("{events.day_of(record)}, 2003") and shown.contains(record.title)
    expect shown.contains(squeezed(remarks.about(record)))
    if invoices.for_event(record) is some(invoice) {
      expect shown.contains(invoice.stamp) and tab.count(css("dialog .sums dd")) == 3
    }

    tab.click("Not today")
  }

  expect desk_day(tab) == "Monday, October 13, 2003 | 5 visits left"
}

test "opening the doors skips to Saturday, and ends the visits" {
  tab = open_with_all_explained()
  send_words(tab, :june, "")
  tab.click("Open Memorial")
  expect text_of(tab, ".skipping")
    == "Opening the doors skips to Saturday. You still have time for 5 visits."
  begin_early(tab)
  tab.click("Open Neighbors")
  expect desk_day(tab) == "Saturday, October 18, 2003 | 0 visits left"
  var disabled = 0
  for to in Neighbor.all {
    unfold_visits(tab, to)
    disabled += tab.count(css(".window-neighbors .visit button[disabled]"))
    expect tab.texts(css(".visit-refusal"))
      .all(it => it == "It's Saturday, and too late for visits.")
  }

  expect disabled == 19
}

test "two tabs can't both show someone the same record" {
  (first, second) = (open_with_all_explained(), open_tab("/"))
  send_words(first, :teo, "")
  preview_visit(second, "Teo with the April 29 invoice")
  visit(first, "Teo with the April 29 invoice")
  expect text_of(second, ".cost") == "Teo has already seen it."
  second.click("Make the visit")
  expect second.is_visible("That visit wasn't made, because of something you did in another tab.")
  expect desk_day(second) == "Tuesday, October 14, 2003 | 4 visits left"
}

test "a phone shows the day, and has room for a visit" {
  set_time_limit(120s)
  tab = open_with_all_explained()
  tab.resize(360, 720)
  send_words(tab, :pym, "")
  preview_visit(tab, "Mrs. Pym with the August 16 invoice")
  for part in ["html", "dialog", ".front .contents"] {
    expect not tab.overflows_horizontally(css(part))
  }

  tab.click("Make the visit")
  expect tab.is_visible("Tuesday, October 14, 2003") and tab.is_visible("4 visits left")
}

test "Neighbors says what each record is about" {
  tab = open_with_all_explained()
  unfold_visits(tab, :walt)
  expect text_of(tab, "{row_of(:walt)} .fold") == "4 records to show Walt"
  expect tab.texts(css("{row_of(:walt)} .topic b")) == [
    "Grange Hall: Furnace won't light",
    "Maple Court Nursing: Sink, room 12",
    "Lawyer, about the will",
    "Irene's funeral, 11:00",
  ]

  // Two of June's have the same title.
  unfold_visits(tab, :june)
  topics = tab.texts(css("{row_of(:june)} .topic"))
  expect topics[0].starts_with("Ferry Diner: Kitchen faucet · Two dozen carnations")
  expect Set.of(topics).size == 4
}

fn shows_every_gauge(tab: BrowserTab) -> Bool {
  tab.click("Open Neighbors")
  frame = tab.bounding_box(css(".window-neighbors .contents"))
  Neighbor.all.all(it => {
    gauge = tab.bounding_box(css("{row_of(it)} .answer"))
    frame.y <= gauge.y and gauge.y + gauge.height <= frame.y + frame.height
  })
}

test "all five gauges fit a laptop, with every visit found and through a full week" {
  set_time_limit(120s)
  tab = open_with_all_explained()
  tab.resize(1366, 768)
  expect shows_every_gauge(tab)
  send_sittings(tab, [
    (:june, "Sep 26"), (:teo, "Mar 14"), (:pym, "Aug 17"), (:walt, "Jun 26"), (:rao, "Aug 21"),
  ])

  // By Saturday, everyone has a line for the records that they've seen.
  week = [
    "Teo with the March 12 invoice",
    "Teo with the April 8 invoice",
    "June with the May 24 calendar entry",
    "Dr. Rao with the August 21 calendar entry",
    "Mrs. Pym with the April 14 calendar entry",
  ]

  for name in week {
    visit(tab, name)
    expect shows_every_gauge(tab)
  }
}

fn counts(tab: BrowserTab) -> List<Text> {
  tab.click("Open Neighbors")
  tab.texts(css(".fold"))
}

test "Neighbors counts only the records that someone hasn't seen, from anybody" {
  tab = open_with_all_explained()
  send_sittings(tab, [(:teo, "Jul 23")])
  visit(tab, "Teo with the April 8 invoice")
  visit(tab, "Teo with the March 12 invoice")
  expect counts(tab)[1..4]
    == ["2 records to show Teo", "4 records to show Mrs. Pym", "3 records to show Walt"]

  take_back(tab, 3)
  expect counts(tab)[1] == "3 records to show Teo"
}

test "Neighbors says when no record is left to show, and they all still unfold" {
  tab = open_with_all_explained()
  send_sittings(tab, [(:june, "Jun 18")])
  for record in ["March 25 invoice", "May 24 calendar entry", "June 17 calendar entry"] {
    visit(tab, "June with the {record}")
  }

  expect counts(tab)[0] == "1 record to show June"
  visit(tab, "June with the September 23 invoice")
  expect counts(tab)[0] == "No records left to show June"
  unfold_visits(tab, :june)
  expect tab.count(css("{row_of(:june)} .topic")) == 4
}

test "in any week, each count is of the records that are found and aren't under Has seen" {
  set_time_limit(120s)
  seed = each(0..20)
  var rng = random.new(seed)
  explained = insights.turning_points.filter(_ => rng.below(4) > 0)
  var game = helpers.having_explained(explained)
  for move in helpers.any_week(u16(seed)) { _ = move.make_in(edit game) }

  tab = open_with_save(json.encode(game))
  tab.click("Open Neighbors")
  for to in Neighbor.all {
    row = row_of(to)
    seen = text_of(tab, "{row} .has-seen")
    found = explained.filter(it => it.file.recipient == to).map(it => invoices.name_of(it.cause))
    expected = match found.count(it => not seen.contains(it)) {
      0 => "No records left"
      1 => "1 record"
      left => "{left} records"
    }

    expect text_of(tab, "{row} .fold")
      == if found.is_empty() { "" } else { "{expected} to show {to.short_name}" }
  }
}

// The Neighbors window: what each has read, how they feel, and the records left to show them.
import json
import random
import test_tabs { BrowserTab, css, open_tab }
import ./player {
  needle, open_with_all_explained, open_with_save, row_of, send_sittings, send_words, take_back,
  text_of, unfold_visits, visit,
}
import ./rules/helpers
import ./story/insights
import ./story/invoices
import ./story/neighbors { Neighbor }

with test_tabs

test "Neighbors shows what each has read, and whether they're coming" {
  tab = open_tab("/")
  tab.click("Open Neighbors")
  expect text_of(tab, ".answer") == "Coming | Not coming | Not coming | Not coming | Not coming"
  expect tab.count(css(".water")) == 0

  // Teo goes from -3 to 1, and takes his letter to Mrs. Pym, who goes from -1 to -2.
  send_words(tab, :teo, "was mine")
  expect text_of(tab, ".answer") == "Coming | Coming | Not coming | Not coming | Not coming"
  expect tab.texts(css(".has-read"))[..3]
    == ["Has read nothing", "Has read teo.txt", "Has read teo.txt"]
  expect needle(tab, :teo) == "rotate(7)"
  expect needle(tab, :pym) == "rotate(-35)"
  expect ["x1", "y1", "x2", "y2"].map(name => tab.attribute(css(".water"), name) else "")
    == ["295", "54", "295", "190"]
}

test "Neighbors says what each record is about" {
  tab = open_with_all_explained()
  unfold_visits(tab, :walt)
  expect text_of(tab, "{row_of(:walt)} .fold") == "4 records to show Walt"
  expect tab.texts(css("{row_of(:walt)} .topic b")) == [
    "Grange Hall: Furnace won't light",
    "Maple Court Nursing: Sink, room 12",
    "Lawyer, about the will",
    "Irene's funeral, 11:00",
  ]

  // Two of June's have the same title.
  unfold_visits(tab, :june)
  topics = tab.texts(css("{row_of(:june)} .topic"))
  expect topics[0].starts_with("Ferry Diner: Kitchen faucet · Two dozen carnations")
  expect Set.of(topics).size == 4
}

fn shows_every_gauge(tab: BrowserTab) -> Bool {
  tab.click("Open Neighbors")
  frame = tab.bounding_box(css(".window-neighbors .contents"))
  Neighbor.all.all(it => {
    gauge = tab.bounding_box(css("{row_of(it)} .answer"))
    frame.y <= gauge.y and gauge.y + gauge.height <= frame.y + frame.height
  })
}

test "all five gauges fit a laptop, with every visit found and through a full week" {
  set_time_limit(120s)
  tab = open_with_all_explained()
  tab.resize(1366, 768)
  expect shows_every_gauge(tab)
  send_sittings(tab, [
    (:june, "Sep 26"), (:teo, "Mar 14"), (:pym, "Aug 17"), (:walt, "Jun 26"), (:rao, "Aug 21"),
  ])

  // By Saturday, everyone has a line for the records that they've seen.
  week = [
    "Teo with the March 12 invoice",
    "Teo with the April 8 invoice",
    "June with the May 24 calendar entry",
    "Dr. Rao with the August 21 calendar entry",
    "Mrs. Pym with the April 14 calendar entry",
  ]

  for name in week {
    visit(tab, name)
    expect shows_every_gauge(tab)
  }
}

fn counts(tab: BrowserTab) -> List<Text> {
  tab.click("Open Neighbors")
  tab.texts(css(".fold"))
}

test "Neighbors counts only the records that someone hasn't seen, from anybody" {
  tab = open_with_all_explained()
  send_sittings(tab, [(:teo, "Jul 23")])
  visit(tab, "Teo with the April 8 invoice")
  visit(tab, "Teo with the March 12 invoice")
  expect counts(tab)[1..4]
    == ["2 records to show Teo", "4 records to show Mrs. Pym", "3 records to show Walt"]

  take_back(tab, 3)
  expect counts(tab)[1] == "3 records to show Teo"
}

test "Neighbors says when no record is left to show, and they all still unfold" {
  tab = open_with_all_explained()
  send_sittings(tab, [(:june, "Jun 18")])
  for record in ["March 25 invoice", "May 24 calendar entry", "June 17 calendar entry"] {
    visit(tab, "June with the {record}")
  }

  expect counts(tab)[0] == "1 record to show June"
  visit(tab, "June with the September 23 invoice")
  expect counts(tab)[0] == "No records left to show June"
  unfold_visits(tab, :june)
  expect tab.count(css("{row_of(:june)} .topic")) == 4
}

test "in any week, each count is of the records that are found and aren't under Has seen" {
  set_time_limit(120s)
  seed = each(0..20)
  var rng = random.new(seed)
  explained = insights.turning_points.filter(_ => rng.below(4) > 0)
  var game = helpers.having_explained(explained)
  for move in helpers.any_week(u16(seed)) { _ = move.make_in(edit game) }

  tab = open_with_save(json.encode(game))
  tab.click("Open Neighbors")
  for to in Neighbor.all {
    row = row_of(to)
    seen = text_of(tab, "{row} .has-seen")
    found = explained.filter(it => it.file.recipient == to).map(it => invoices.name_of(it.cause))
    expected = match found.count(it => not seen.contains(it)) {
      0 => "No records left"
      1 => "1 record"
      left => "{left} records"
    }

    expect text_of(tab, "{row} .fold")
      == if found.is_empty() { "" } else { "{expected} to show {to.short_name}" }
  }
}

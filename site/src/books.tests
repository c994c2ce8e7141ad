// Dot's calendar and invoices.
import test_tabs { BrowserTab, css, open_tab, wait }
import ./player { begin_early, text_of }
import ./story/events { Event }
import ./story/invoices { Invoice }
import ./story/sittings { Sitting }

with test_tabs

test "the calendar follows the draft, and rings its day" {
  tab = open_tab("/")
  tab.click("Open Calendar")
  expect text_of(tab, ".month") == "September 2003" and text_of(tab, ".ringed") == "26"
  tab.click("Feb 14")
  expect text_of(tab, ".month") == "February 2003" and text_of(tab, ".ringed") == "14"
  expect tab.count(css(".square")) == 28
  expect text_of(tab, ".square:not([disabled])") == "6 | 11 | 14 | 17 | 20"
  expect text_of(tab, "#day-11 b") == "Scan, County General, 9:00 | Ferry Diner: Kitchen faucet"
}

test "a day is drawn under its weekday" {
  tab = open_tab("/")
  tab.click("Open Calendar")
  for (heading, day) in [("Fri", "Friday, September 26"), ("Sun", "Sunday, September 7")] {
    expect tab.bounding_box(css(".month-grid span", text: heading)).x == tab.bounding_box(day).x
  }
}

test "the calendar runs from January to October" {
  tab = open_tab("/")
  tab.click("Open Calendar")
  tab.click("Next month")
  expect tab.is_disabled("Next month") and text_of(tab, ".day > p") == "Saturday, October 4"
  for _ in 0..9 { tab.click("Previous month") }
  expect tab.is_disabled("Previous month") and text_of(tab, ".month") == "January 2003"
}

test "an edit in the calendar opens that draft on that day" {
  tab = open_tab("/")
  tab.click("Close Drafts")
  tab.click("Open Calendar")
  tab.click("Edited walt.txt, 8:00 pm")
  expect text_of(tab, ".stamp") == "Thursday, September 4 · 8:00 pm"
  expect text_of(tab, ".paper").starts_with("Walt,")
}

test "an invoice is found by its remarks, and adds up" {
  tab = open_tab("/")
  tab.click("Open Invoices")
  expect tab.count(css("tbody button")) == 20
  tab.type(css(".bar input"), "torch")
  wait(1s)
  expect text_of(tab, "tbody td") == "Jan 15 | Grange Hall: New line over the stage | $450.50"
  tab.click("Invoice 4102, Grange Hall")
  expect tab.texts(css(".invoice dd"))[..2] == ["4102", "Wednesday, January 15, 2003"]
  expect text_of(tab, ".remarks").contains("I did 9 to 14")
    and text_of(tab, ".rubber-stamp") == "Paid"
  expect text_of(tab, ".sums dd") == "$266.00 | $184.50 | $450.50"
}

test "the date in Teo's draft finds the invoice for that job" {
  tab = open_tab("/")
  tab.click("Open Invoices")
  tab.type(css(".bar input"), "January 15")
  wait(1s)
  expect text_of(tab, "tbody button") == "Grange Hall: New line over the stage"
}

test "every invoice is in the calendar under the date that's printed on it" {
  tab = open_tab("/")
  tab.click("Open Invoices")
  for invoice in Invoice.all {
    tab.click("Invoice {invoice.number()}, {invoice.customer}")
    printed = tab.texts(css(".invoice dd"))[1]
    tab.click("See that day")
    expect text_of(tab, ".chosen > p") + ", 2003" == printed
    tab.click(css(".chosen button", text: "Read invoice {invoice.number()}"))
    expect text_of(tab, ".front h2") == "Invoices"
    tab.click("All invoices")
  }
}

const month_names = [
  "January", "February", "March", "April", "May", "June", "July", "August", "September", "October",
]

const month_lengths = [31, 28, 31, 30, 31, 30, 31, 31, 30, 31]

// 2003 began on a Wednesday.
const weekday_names = ["Wednesday", "Thursday", "Friday", "Saturday", "Sunday", "Monday", "Tuesday"]

// Counts on its fingers, so that it shares no code with the page.
fn written_out(month: Int, day: Int) -> Text {
  weekday = weekday_names[(month_lengths[..month - 1].sum() + day - 1) % 7]
  "{weekday}, {month_names[month - 1]} {day}"
}

test "every month has all its days, and each event under its own date" {
  tab = open_tab("/")
  tab.click("Open Calendar")
  tab.click("Next month")
  for month in reverse 1..=10 {
    expect text_of(tab, ".month") == "{month_names[month - 1]} 2003"
    expect tab.texts(css(".square")) == List.filled_by(month_lengths[month - 1], i => "{i + 1}")
    listed = Event.all.filter(event => event.month == month)
    expect tab.count(css(".entry > b")) == listed.size
    for event in listed {
      expect text_of(tab, "#day-{event.day} > p") == written_out(month, event.day)
      expect text_of(tab, "#day-{event.day} b").contains(event.title)
    }

    if month > 1 { tab.click("Previous month") }
  }
}

test "every sitting has the same date in the editor, the preview and the calendar" {
  tab = open_tab("/")
  tab.click("Open Calendar")
  for sitting in Sitting.all.filter(it => it.file != :kiddo) {
    date = sitting.date()
    written = written_out(date.month, date.day)
    tab.click(sitting.file.file_name)
    tab.click("{month_names[date.month - 1][..3]} {date.day}")
    expect text_of(tab, ".stamp") == "{written} · {sitting.clock}"
    expect text_of(tab, ".chosen > p") == written
    expect tab.attribute(css(".ringed"), "aria-label") == written
    expect tab.texts(css(".chosen button")).has("Edited {sitting.file.file_name}, {sitting.clock}")
    tab.click("Send this version…")
    expect text_of(tab, "dialog .eyebrow") == "As it stood on {written}"
    tab.click("Keep looking")
  }
}

test "the list of invoices gives each one its job's date" {
  tab = open_tab("/")
  tab.click("Open Invoices")
  cells = tab.texts(css("tbody td"))
  for i, invoice in Invoice.all {
    job = invoice.event
    expect cells[3 * i] == "{month_names[job.month - 1][..3]} {job.day}"
    expect cells[3 * i + 1] == "{invoice.customer}: {job.title}"
  }
}

test "every invoice is found by each name that the rest of the page has for it" {
  set_time_limit(120s)
  tab = open_tab("/")
  tab.click("Open Invoices")
  var missed = List<Text>()
  for invoice in Invoice.all {
    job = invoice.event
    label = "{invoice.customer}: {job.title}"
    for name in [written_out(job.month, job.day), "{invoice.number()}", label] {
      tab.type(css(".bar input"), name)
      wait(1s)
      if not tab.texts(css("tbody button")).has(label) { missed.push(name) }
    }
  }

  expect missed == []
}

test "once her last letter has turned up, the calendar has the day that she wrote it" {
  tab = open_tab("/")
  begin_early(tab)
  tab.click("Open Calendar")
  tab.click("kiddo.txt")
  expect text_of(tab, ".stamp") == "Wednesday, October 8 · 5:26 am"
  expect text_of(tab, "#day-8 button") == "Edited kiddo.txt, 5:26 am"
}

test "the calendar lists the edits of just the files that Drafts has" {
  tab = open_tab("/")
  if each(false, true) { begin_early(tab) }
  tab.click("Open Calendar")
  tab.click("Next month")
  files = tab.texts(css("[role=tab]"))
  for month in reverse 1..=10 {
    sittings = Sitting.all.filter(it => it.date().month == month and files.has(it.file.file_name))
    expect tab.texts(css(".entry button")).filter(it => it.starts_with("Edited"))
      == sittings.sorted_by(it => it.date()).map(it => "Edited {it.file.file_name}, {it.clock}")
    if month > 1 { tab.click("Previous month") }
  }
}

fn is_chosen_day_in_sight(tab: BrowserTab) -> Bool {
  (list, heading) = (tab.bounding_box(css(".agenda")), tab.bounding_box(css(".chosen > p")))
  list.y <= heading.y and heading.y + heading.height <= list.y + list.height
}

test "on a phone, checking the dates a second time shows the new day" {
  tab = open_tab("/")
  tab.resize(390, 700)
  for step in ["Open Drafts", "Check the dates", "Open Drafts", "Mar 27", "Check the dates"] {
    tab.click(step)
  }

  expect is_chosen_day_in_sight(tab)
}

// Each begins in the calendar, which is turned to March 25 but scrolled away from it.
const ways_to_a_day: List<List<Text>> = [
  ["Tuesday, March 25"],
  ["Thursday, March 27"],
  ["Open Invoices", "Invoice 4109, Ferry Diner", "See that day"],
  ["Open Drafts", "Check the dates"],
  ["Open Drafts", "May 26", "Open Calendar"],
  ["Close Calendar", "Open Calendar"],
]

test "every way of asking for a day brings it into sight" {
  set_time_limit(120s)
  tab = open_tab("/")
  tab.resize(each(390, 1280), 700)
  var lost = List<Text>()
  for steps in ways_to_a_day {
    for step in ["Open Drafts", "Mar 27", "Check the dates", "Tuesday, March 25"] {
      tab.click(step)
    }

    tab.scroll_by(css(".agenda"), 0.0, -5000.0)
    expect not is_chosen_day_in_sight(tab)
    for step in steps { tab.click(step) }
    if not is_chosen_day_in_sight(tab) { lost.push(steps[steps.size - 1]) }
  }

  expect lost == []
}

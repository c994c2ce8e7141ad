// Where the player is in Dot's books, which are her calendar and her invoices.
import time { Date }
import ../story/invoices { Invoice }
import ./desk
import ./winding

pub var day: Date = winding.sitting.date()
pub var invoice: Invoice? = none

// This scrolls even if the day is the same, since the calendar may have been hidden when it
// changed, or scrolled away since.
pub fn turn_to(date: Date) {
  @day = date
  Window.scroll_into_view("day-{date.day}")
}

pub fn open_calendar(date: Date) {
  turn_to(date)
  desk.open(:calendar)
}

pub fn open_invoice(chosen: Invoice) {
  @invoice = chosen
  desk.open(:invoices)
}

pub fn list_invoices() { @invoice = none }

// The calendar keeps up with the draft, so that the two can be read side by side.
task follow_draft {
  restart on winding.sitting

  turn_to(winding.sitting.date())
}

// Dot's last year. This is the only file that gives dates. The calendar, the invoices and the
// drafts all name an event and take its date from here, so they can't disagree.
import time { Date }
import ../rules/dates

pub const year = 2003
pub const day_she_died = Date { year, month: 10, day: 9 }
pub const first_day = Date { year, month: 10, day: 13 }
pub const memorial_day = Date { year, month: 10, day: 18 }

pub table Event   | month: time.Month | day: time.Day | title: Str {
  january_faucet  | 1                 | 7             | "Kitchen faucet"
  cribbage        | 1                 | 9             | "Cribbage at Walt's"
  grange_line     | 1                 | 15            | "New line over the stage"
  checkup         | 1                 | 21            | "Dr. Rao, about the hand"
  flood           | 1                 | 26            | "Flood"
  grange_meeting  | 1                 | 28            | "Grange meeting"
  teo_leaves      | 1                 | 31            | "Teo's last day"
  no_cribbage     | 2                 | 6             | "Cribbage (off again)"
  scan            | 2                 | 11            | "Scan, County General, 9:00"
  february_faucet | 2                 | 11            | "Kitchen faucet"
  dinosaur        | 2                 | 20            | "Blocked toilet"
  sump_pump       | 3                 | 10            | "Sump pump"
  ceiling         | 3                 | 12            | "Open ceiling, find the fault"
  van_inspection  | 3                 | 13            | "Van inspection"
  license_board   | 3                 | 18            | "License board, 2:00"
  baptistry       | 3                 | 19            | "Baptistry heater"
  march_faucet    | 3                 | 25            | "Kitchen faucet"
  taxes           | 3                 | 27            | "Taxes"
  boat_launched   | 4                 | 5             | "Boat in the water"
  dry_tank        | 4                 | 8             | "Furnace won't light"
  nephew_phones   | 4                 | 14            | "Mrs. Pym's nephew phoned"
  lost_ring       | 4                 | 15            | "Ring in the drain"
  stockroom       | 4                 | 29            | "Shower in the stockroom"
  tomatoes        | 5                 | 1             | "Tomatoes in"
  maple_court     | 5                 | 6             | "Sink, room 12"
  radiator        | 5                 | 20            | "Bleed radiators"
  wedding         | 5                 | 24            | "Gil Tandy's wedding"
  parade          | 5                 | 26            | "Parade"
  town_pool       | 6                 | 9             | "Open the pool"
  results         | 6                 | 10            | "County General"
  specialist      | 6                 | 17            | "Specialist, Dayton"
  will            | 6                 | 24            | "Lawyer, about the will"
  fireworks       | 7                 | 4             | "Fireworks"
  water_heater    | 7                 | 7             | "Water heater"
  car_wash        | 7                 | 22            | "Reclaim pump"
  treatment       | 7                 | 23            | "Treatment, 10:00"
  boat_sold       | 8                 | 9             | "Man coming about the boat"
  piano_moved     | 8                 | 16            | "Not plumbing"
  river_path      | 8                 | 21            | "Walk (doctor's orders)"
  kiddo_phones    | 8                 | 31            | "Kiddo phoned"
  irene_buried    | 9                 | 2             | "Irene's funeral, 11:00"
  second_dinosaur | 9                 | 3             | "Blocked toilet"
  boat_trip       | 9                 | 20            | "Boat, with J.?"
  last_faucet     | 9                 | 23            | "Kitchen faucet"
  finish_letters  | 10                | 4             | "Finish letters"
}

pub fn Event.date(self) -> Date { Date { year, month: @month, day: @day } }

// Any date in the story's prose is written with this. chronology.tests checks that it's the right
// event's, along with the weekdays, months and spans of time that the prose spells out.
pub fn day_of(event: Event) -> Text { dates.month_and_day(event.date()) }

// The table is in order, which is how the invoices are numbered, and she wrote all of it herself.
claim every earlier: Event {
  every later: Event {
    if Int(earlier) < Int(later) { earlier.date() <= later.date() }
  }
}

claim every event: Event { event.date() < day_she_died }

// Her letter to Dr. Rao says that she was at the diner when she should have been having the scan.
claim Event.scan.date() == Event.february_faucet.date()

// Dr. Rao has counted the days from her guess to the diagnosis.
claim Event.results.date().day_number() - Event.checkup.date().day_number() == 140

// The Read Me gives these two by their weekdays alone.
claim 0 < first_day.day_number() - day_she_died.day_number() < 7
claim 0 < memorial_day.day_number() - first_day.day_number() < 7

// The player's days are numbered from 0, and there's time for a visit on each before the
// memorial's.
pub const visiting_days = memorial_day.day_number() - first_day.day_number()

pub fn date_of(day: Int) -> Date { Date.from_day_number(first_day.day_number() + day) }

expect dates.long(date_of(0)) == "Monday, October 13"
expect dates.long(date_of(visiting_days - 1)) == "Friday, October 17"

pub fn on_day(date: Date) -> List<Event> {
  claim every event: Event { result.has(event) == (event.date() == date) }

  Event.all.filter(event => event.date() == date)
}

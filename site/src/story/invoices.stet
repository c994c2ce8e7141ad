// The events that were jobs. An invoice has no date of its own, only its event's.
import ./events { Event, day_of }

pub type Usd = Decimal(2)

pub const hourly_rate: Usd = 38.00
const first_number = 4101
const tuesday = 2

pub table Invoice | event: Event     | customer: Str          | hours: Int | parts: Usd | stamp: Str {
  january_faucet  | :january_faucet  | "Ferry Diner"          | 1          | 0.00       | "Paid in pie"
  grange_line     | :grange_line     | "Grange Hall"          | 7          | 184.50     | "Paid"
  flood           | :flood           | "Grange Hall"          | 9          | 62.00      | "No charge"
  february_faucet | :february_faucet | "Ferry Diner"          | 3          | 0.00       | "Paid in pie"
  dinosaur        | :dinosaur        | "Ferry Elementary"     | 1          | 4.25       | "Paid"
  sump_pump       | :sump_pump       | "B. Ostrowski"         | 1          | 0.00       | "Paid"
  ceiling         | :ceiling         | "Grange Hall"          | 4          | 21.75      | "No charge"
  baptistry       | :baptistry       | "First Baptist"        | 2          | 48.00      | "Paid"
  march_faucet    | :march_faucet    | "Ferry Diner"          | 1          | 0.00       | "Paid in cash"
  dry_tank        | :dry_tank        | "Grange Hall"          | 1          | 0.00       | "No charge"
  lost_ring       | :lost_ring       | "C. Dufresne"          | 1          | 0.00       | "Paid"
  stockroom       | :stockroom       | "Brandvold Hardware"   | 3          | 96.00      | "Never billed"
  maple_court     | :maple_court     | "Maple Court Nursing"  | 1          | 8.40       | "Paid"
  radiator        | :radiator        | "Mrs. A. Pym"          | 1          | 0.00       | "Paid, less 10%"
  town_pool       | :town_pool       | "Town of Pell's Ferry" | 5          | 131.20     | "Overdue"
  water_heater    | :water_heater    | "Dr. N. Rao"           | 3          | 289.00     | "Paid twice"
  car_wash        | :car_wash        | "Suds City Car Wash"   | 1          | 0.00       | "No charge"
  piano_moved     | :piano_moved     | "Grange Hall"          | 2          | 2400.00    | "Never billed"
  second_dinosaur | :second_dinosaur | "Ferry Elementary"     | 2          | 4.25       | "Paid"
  last_faucet     | :last_faucet     | "Ferry Diner"          | 1          | 0.15       | "Paid in full"
}

pub fn Invoice.number(self) -> Int { first_number + Int(self) }
pub fn Invoice.labor(self) -> Usd { hourly_rate * @hours }
pub fn Invoice.total(self) -> Usd { @labor() + @parts }

// The numbers run in the order of the dates.
claim every a: Invoice {
  every b: Invoice {
    if a.number() < b.number() { a.event.date() < b.event.date() }
  }
}

// June remembers her coming in on Tuesdays.
claim every invoice: Invoice {
  if invoice.customer == "Ferry Diner" { invoice.event.date().weekday() == tuesday }
}

// The calendar finds its jobs with this, so it has every invoice on that invoice's day.
pub fn for_event(event: Event) -> Invoice? {
  claim every invoice: Invoice { (result == invoice) == (invoice.event == event) }

  Invoice.all.first_where(invoice => invoice.event == event)
}

// A job goes by its customer as well, since several have the same title.
pub fn label(event: Event) -> Text {
  if for_event(event) is some(invoice) { "{invoice.customer}: {event.title}" } else { event.title }
}

pub fn kind_of(record: Event) -> Str {
  if for_event(record) is none { "calendar entry" } else { "invoice" }
}

// As in "the March 12 invoice".
pub fn name_of(record: Event) -> Text { "the {day_of(record)} {kind_of(record)}" }

expect Invoice.all.all(invoice => invoice.event.name == invoice.name)
expect Invoice.last_faucet.number() == 4120
expect Invoice.grange_line.total() == 450.50
expect for_event(:cribbage) is none

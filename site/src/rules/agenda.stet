// What's on each day of the calendar.
import time { Date }
import ../story/events { Event }
import ../story/sittings { Sitting }

pub data Day { key date: Date, events: List<Event>, sittings: List<Sitting> }

pub fn Day.is_empty(self) -> Bool { @events.is_empty() and @sittings.is_empty() }

// The file that she hid from the player isn't listed.
pub fn day(date: Date) -> Day {
  claim result.date == date
  claim every event: Event { result.events.has(event) == (event.date() == result.date) }
  claim every sitting in result.sittings { sitting.date() == result.date }
  claim every sitting in Sitting.all {
    if sitting.date() == date and sitting.file.recipient is not none {
      result.sittings.has(sitting)
    }
  }

  sittings = Sitting.all.filter(it => it.date() == date and it.file.recipient is not none)
  Day { date, events: events.on_day(date), sittings }
}

pub fn month_around(date: Date) -> List<Day> {
  month = date.year_month()
  month.first_day().through(month.last_day()).map(it => day(it))
}

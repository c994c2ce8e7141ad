// What's on each day of the calendar.
import time { Date }
import ../story/events { Event }
import ../story/neighbors { DraftFile }
import ../story/sittings { Sitting }

pub data Day { key date: Date, events: List<Event>, sittings: List<Sitting> }

pub fn Day.is_empty(self) -> Bool { @events.is_empty() and @sittings.is_empty() }

// `files` are the ones that the player can see.
pub fn day(date: Date, files: [DraftFile]) -> Day {
  claim result.date == date
  claim every event: Event { result.events.has(event) == (event.date() == result.date) }
  claim every sitting in result.sittings { sitting.date() == date and files.has(sitting.file) }
  claim every sitting in Sitting.all {
    if sitting.date() == date and files.has(sitting.file) { result.sittings.has(sitting) }
  }

  sittings = Sitting.all.filter(it => it.date() == date and files.has(it.file))
  Day { date, events: events.on_day(date), sittings }
}

pub fn month_around(date: Date, files: [DraftFile]) -> List<Day> {
  month = date.year_month()
  month.first_day().through(month.last_day()).map(it => day(it, files))
}

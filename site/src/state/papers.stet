// Where the player is in Dot's calendar.
import time { Date }
import ./winding

pub var day: Date = winding.sitting.date()

pub fn turn_to(date: Date) { @day = date }

// The calendar keeps up with the draft, so that the two can be read side by side.
task follow_draft {
  restart on winding.sitting

  turn_to(winding.sitting.date())
}

// The times that Dot sat down at a draft. Each is dated from the event that sent her there, which
// is what the player has to work out.
import json { Json }
import time { Date }
import ./events { Event }
import ./neighbors { DraftFile }

pub table Sitting | file: DraftFile | cause: Event     | days_later: Int | clock: Str {
  june_1          | :june           | :february_faucet | 3               | "11:52 pm"
  june_2          | :june           | :march_faucet    | 2               | "9:14 pm"
  june_3          | :june           | :wedding         | 2               | "10:31 pm"
  june_4          | :june           | :specialist      | 1               | "3:07 am"
  june_5          | :june           | :last_faucet     | 3               | "4:40 pm"
  teo_1           | :teo            | :teo_leaves      | 0               | "7:20 pm"
  teo_2           | :teo            | :ceiling         | 2               | "2:16 am"
  teo_3           | :teo            | :dry_tank        | 1               | "6:05 am"
  teo_4           | :teo            | :stockroom       | 2               | "10:48 pm"
  teo_5           | :teo            | :car_wash        | 1               | "8:33 pm"
  pym_1           | :pym            | :grange_meeting  | 1               | "6:45 pm"
  pym_2           | :pym            | :license_board   | 1               | "11:26 pm"
  pym_3           | :pym            | :nephew_phones   | 2               | "1:58 am"
  pym_4           | :pym            | :radiator        | 1               | "9:02 pm"
  pym_5           | :pym            | :piano_moved     | 1               | "2:15 pm"
  walt_1          | :walt           | :no_cribbage     | 0               | "8:00 pm"
  walt_2          | :walt           | :dry_tank        | 0               | "5:37 pm"
  walt_3          | :walt           | :maple_court     | 2               | "8:00 pm"
  walt_4          | :walt           | :will            | 2               | "8:00 pm"
  walt_5          | :walt           | :irene_buried    | 2               | "8:00 pm"
  rao_1           | :rao            | :scan            | 6               | "12:20 pm"
  rao_2           | :rao            | :results         | 1               | "4:12 am"
  rao_3           | :rao            | :water_heater    | 1               | "7:55 pm"
  rao_4           | :rao            | :river_path      | 0               | "10:09 am"
  kiddo_1         | :kiddo          | :will            | 1               | "9:30 am"
  kiddo_2         | :kiddo          | :kiddo_phones    | 0               | "11:41 pm"
  kiddo_3         | :kiddo          | :finish_letters  | 4               | "5:26 am"
}

pub Sitting is Json

pub fn Sitting.date(self) -> Date {
  Date.from_day_number(@cause.date().day_number() + @days_later)
}

// She never reacts to a thing before it has happened, or writes after her death.
claim every sitting: Sitting { sitting.cause.date() <= sitting.date() < events.day_she_died }

// Winding a draft forward never goes back in time.
claim every a: Sitting {
  every b: Sitting {
    if a.file == b.file and Int(a) < Int(b) { a.date() < b.date() }
  }
}

// An exhibit is a record from Dot's books, as one neighbor sees it. A record is the invoice for an
// event, or else its entry in the calendar.
import json { Json }
import ./admissions { Admission }
import ./events { Event }
import ./neighbors { Neighbor }

// Something that a neighbor can know. The `truth` is that the joint was Dot's, which they can learn
// from her confession or from the invoice for the ceiling.
pub type Fact = passage(Admission) | record(Event) | truth

// The warmth counts once the reader has seen the record, and knows whatever it counts only with.
pub table Exhibit   | reader: Neighbor | record: Event  | warmth: Int | only_with: Fact? {
  june_march_faucet | :june            | :march_faucet  | 2           | :passage(:pie)
  june_wedding      | :june            | :wedding       | 0           | none
  june_specialist   | :june            | :specialist    | 3           | :passage(:too_busy)
  june_last_faucet  | :june            | :last_faucet   | 1           | none
  teo_ceiling       | :teo             | :ceiling       | 1           | none
  teo_dry_tank      | :teo             | :dry_tank      | 1           | none
  teo_stockroom     | :teo             | :stockroom     | 0           | none
  teo_car_wash      | :teo             | :car_wash      | 2           | :truth
  pym_ceiling       | :pym             | :ceiling       | -2          | :passage(:boy_to_blame)
  pym_license_board | :pym             | :license_board | -1          | :truth
  pym_nephew_phones | :pym             | :nephew_phones | 3           | :truth
  pym_radiator      | :pym             | :radiator      | -2          | none
  pym_piano_moved   | :pym             | :piano_moved   | 2           | none
  walt_dry_tank     | :walt            | :dry_tank      | -2          | none
  walt_maple_court  | :walt            | :maple_court   | 1           | none
  walt_will         | :walt            | :will          | 0           | none
  walt_irene_buried | :walt            | :irene_buried  | 2           | :passage(:paid_debt)
  rao_results       | :rao             | :results       | 3           | :passage(:five_months)
  rao_water_heater  | :rao             | :water_heater  | 1           | none
  rao_river_path    | :rao             | :river_path    | 2           | :passage(:no_complaints)
}

pub Exhibit is Json

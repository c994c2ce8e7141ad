// What Dot wrote about each event, on its invoice or in her calendar.
import ./events { Event, day_of }

pub fn about(event: Event) -> Text {
  match event {
    :january_faucet => "Dripping again. Had the washer out, had a look at it, had some lunch."
    :cribbage => "Won by two holes. Funny how often it's two holes."
    :grange_line => """
      Sixty feet of copper, fourteen joints. Teo sweated numbers 1 to 8 and I did 9 to 14. Dropped
      the torch twice. Cold hands, I expect.
      """
    :checkup => "She says it's probably coffee. Wants a scan anyhow, on {day_of(:scan)}."
    :flood => """
      Line over the stage let go in the night. Mrs. Pym's piano was under it, there for the recital.
      Could see my breath indoors. Capped the line. Can't tell which joint until the ceiling comes
      down.
      """
    :grange_meeting => "Whole town there. Adelaide Pym wanted a name. Gave her one."
    :teo_leaves => "He swept out the van before he went. Nobody asked him to."
    :no_cribbage => "Walt says he has a cold. Saw him cross the street so as not to give it to me."
    :scan => "Nothing to eat after midnight. No metal. That's most of me."
    :february_faucet => "On site 8:30 to 11:30. Customer had not called. Was passing."
    :dinosaur => "Stegosaurus."
    :sump_pump => "Pump not working. Plugged in pump."
    :ceiling => """
      Plaster finally dry enough to take down. Thirteen joints sound. The one that failed on
      {day_of(:flood)} is number 11. Solder never took. Counted from both ends, three times.
      """
    :van_inspection => "Passed. Man said he'd never seen a muffler hung on pipe strap."
    :license_board => """
      They took Teo's card for a year. Anyone could have gone in and spoken. Sat outside in the van
      with the heater on.
      """
    :baptistry => "New element. Pastor says people had been coming up out of it swearing."
    :march_faucet => """
      Two dozen carnations on the counter, from Gil Tandy who sells seed. She has put them in the
      good pitcher. Did not stay for pie.
      """
    :taxes => "Accountant says pie is income."
    :boat_launched => "Thirty-one seasons. Only thing I own that has never leaked."
    :dry_tank => """
      Nothing wrong with the furnace. Tank is dry, with a cobweb in the fill pipe. The treasurer's
      book has it filled and paid for the week before the flood. Initialed W.B.
      """
    :nephew_phones => """
      The lawyer one. Says the boy has nothing worth suing for, and it's a pity it wasn't somebody
      with a house and a van.
      """
    :lost_ring => "Got it out. She looked at it a while and asked what I'd charge to put it back."
    :stockroom => """
      Walt says it's for rinsing mops. There is a cot behind the paint, and a hot plate, and his
      good suit on a nail. Drove home by his house. Other people's curtains.
      """
    :tomatoes => "Too early. Always do it too early."
    :maple_court => """
      Irene Brandvold's room. She didn't know me. Doesn't know Walt either, but he was there doing
      her hair. Rates are posted in the hall. They went up $900 a month at New Year.
      """
    :radiator => """
      Let myself in. She was at the kitchen table playing Schubert on the oilcloth. Both hands, and
      the pedals. Went out again and rang the bell.
      """
    :wedding => """
      To June's SISTER. June introduced them. He's been sending thank-you flowers since March.
      Danced twice.
      """
    :parade => "Pulled the 4-H float with the van. Goat ate a work order."
    :town_pool => "Used to be three hours, with two of us."
    :results => """
      Dropped a full cup at the bank and they called the ambulance, so I've had the scan after all.
      It isn't coffee.
      """
    :specialist => """
      Asked him if I'd be fit to take a boat out in September. He looked at his shoes.
      """
    :will => """
      Twenty minutes. Computer to the kid. He asked if I had any debts outstanding, to anyone at
      all. Said I'd get back to him.
      """
    :fireworks => "Watched from the roof of the van. Good ones this year, or I paid attention."
    :water_heater => """
      Came at six and her kitchen light was already on, or still on. My chart was on the table. It
      has been folded and unfolded until it's soft as a rag.
      """
    :car_wash => """
      Nothing to do. The kid who towels off the cars had repiped it on his lunch break. Eleven
      joints, like jewelry. I'd know them anywhere. He stayed in the back until I left.
      """
    :treatment => "Their drip has an air lock. Showed the nurse."
    :boat_sold => "$2,400. He's going to rename her."
    :piano_moved => """
      One upright, used, left on the stage before anyone was up. By noon Mrs. Pym had thanked the
      Rotary for it. By one o'clock the Rotary had said she was welcome.
      """
    :river_path => """
      Got as far as the bench. Dr. Rao went by with June. Turns out they do the river path every
      morning, and tell each other everything.
      """
    :kiddo_phones => """
      Two hours. Has a drip under the sink and wanted talking through it. Got it first try. Meant to
      mention things. Didn't want to spoil it.
      """
    :irene_buried => """
      Walt in the good suit. He has got so small. You couldn't ask that man to carry one more thing.
      """
    :second_dinosaur => "Same stegosaurus."
    :boat_trip => """
      Leave the dock at ten. Egg salad. (Put this in last spring. Don't know how to take it out.)
      """
    :last_faucet => """
      One washer, new. Couldn't close my hand on the wrench, so J. put hers over mine for the last
      turn. That's me done. Closing the books.
      """
    :finish_letters => "All of them. No excuses."
  }
}

expect about(:checkup).contains("February 11")
expect about(:ceiling).contains("January 26")

// What Dot did at each sitting. The caret starts at the end of the page, and then stays wherever
// the last step left it.
import ../rules/dates
import ./events { Event, day_of }
import ./sittings { Sitting }

pub type Step = write(Text) | move_after(Text) | erase(Text) | erase_span(first: Text, last: Text)

pub fn steps(sitting: Sitting) -> List<Step> {
  match sitting {
    :june_1 => [
      :write("June,\n\nAbout your faucet."),
      :write(" There has been nothing wrong with it since 1974."),
      :write(" I put the old washer back every time, so you would have to call."),
      :write("\n\nI have loved you for twenty-nine years."),
    ]
    :june_2 => [
      :move_after("I have loved you"),
      :write("r pie"),
      :erase_span(" There has been", "have to call."),
      :write(" It is old, and you could do better."),
    ]
    :june_3 => [
      :erase(", and you could do better"),
      :write(", but there is life in it"),
      :erase("r pie"),
      :move_after("twenty-nine years."),
      :write(" Come out on the boat with me on {day_of(:boat_trip)}."),
      :write(" I will make the sandwiches, for once."),
    ]
    :june_4 => [
      :erase_span(" Come out", "for once."),
      :erase_span("\n\nI have loved", "years."),
      :erase(", but there is life in it."),
      :write(" and not worth the trouble."),
      :write(" Get a man from Dayton. I am too busy to keep coming by."),
    ]
    :june_5 => [
      :erase_span(" It is old", "coming by."),
      :write(" I put in a new washer on {dates.weekday(Event.last_faucet.date())}."),
      :write(" It will hold now, so you won't need to call anybody."),
      :write("\n\nYour hand was very warm. What I have been meaning to"),
    ]

    :teo_1 => [
      :write("Teo,\n\nYour last check is under the coffee can."),
      :write("\n\nYou made a bad joint on {day_of(:grange_line)} and it cost a woman her piano."),
      :write(" I can't keep a man I have to check behind."),
      :write("\n\nBring back my good wrench."),
    ]
    :teo_2 => [
      :erase_span("You made", "check behind."),
      :write("I have counted three times. The joint that let go was mine."),
      :write(" I gave them your name before I had even looked."),
    ]
    :teo_3 => [
      :move_after("even looked."),
      :write("\n\nNo joint holds in a hall with no heat. Walt Brandvold let the oil run dry."),
      :write(" Tell anybody you like."),
      :erase_span("\n\nI have counted", "even looked."),
    ]
    :teo_4 => [
      :erase_span("No joint", "you like."),
      :write("Pipes freeze. It was nobody's fault."),
      :write(" You never know how a person is living."),
    ]
    :teo_5 => [
      :erase("Bring back my good wrench."),
      :write("Keep the wrench. You have better hands than I ever had."),
      :write(" The van is yours."),
      :write(" It pulls left. What I ought to have said at that meeting is"),
    ]

    :pym_1 => [
      :write("Dear Mrs. Pym,\n\nI am sorry about your mother's piano."),
      :write("\n\nYou asked on {day_of(:grange_meeting)} to have a name in writing."),
      :write(" The boy did the work, and the boy is to blame."),
    ]
    :pym_2 => [
      :write(" No. A year is a long time at his age."),
      :write(" The joint that let go was mine."),
      :erase_span(" The boy did", " No."),
      :move_after("was mine."),
      :write(" Do what you like about it."),
    ]
    :pym_3 => [
      :erase_span(" A year", "about it."),
      :write(" Without admitting liability, I suggest you ask your treasurer."),
      :write(" Walt Brandvold let the oil run dry."),
    ]
    :pym_4 => [
      :erase_span(" Without", "run dry."),
      :write(" You can't play a name."),
      :write("\n\nI used to park under your window to hear you play."),
      :write(" I told people it was for the shade. It is a very quiet street now."),
    ]
    :pym_5 => [
      :write("\n\nAnd it was NOT the Rotary."),
      :write(" I sold my boat to buy that piano."),
      :write(" The low F sticks. If you felt like it, the slow one that goes"),
    ]

    :walt_1 => [
      :write("Walt,\n\nYou have not looked me in the eye since {day_of(:flood)}."),
      :write(" If it's about the pegging, all right. I have cheated at cribbage since 1988."),
      :write("\n\n{dates.weekday(Event.cribbage.date())} as usual?"),
    ]
    :walt_2 => [
      :erase_span(" If it's about", "as usual?"),
      :write(" Now I know why. You took the Grange's oil money and let that hall freeze."),
      :write(" I mean to have you charged."),
    ]
    :walt_3 => [
      :erase(" I mean to have you charged."),
      :write(" It went to keep Irene at Maple Court."),
      :write(" You old fool, I would have held the ladder."),
    ]
    :walt_4 => [
      :write("\n\nI have been asked what I owe."),
      :write(" The joint that let go was mine. The cold was yours."),
      :write(" We have both let a boy carry it."),
      :write(" Go and show Teo this letter."),
    ]
    :walt_5 => [
      :write("\n\nI have paid back what you owed the Grange."),
      :erase_span("\n\nI have been asked", "this letter."),
      :erase_span(" Now I know", "the ladder."),
      :write(" Never mind why. You have had enough."),
      :move_after("owed the Grange."),
      :write(" Eat something.\n\n{dates.weekday(Event.cribbage.date())}, if I am still"),
    ]

    :rao_1 => [
      :write("Dear Dr. Rao,"),
      :write("\n\nYou can stop phoning. I went on {day_of(:scan)} and the scan came back clean."),
      :write("\n\nDrain your water heater twice a year. Nobody ever does."),
    ]
    :rao_2 => [
      :erase_span("You can stop", "back clean."),
      :write("Coffee, you said, on {day_of(:checkup)}."),
      :write(" You cost me five months."),
      :write(" If I guessed at a gas leak like that they would put me in jail."),
    ]
    :rao_3 => [
      :erase_span("Coffee,", "in jail."),
      :write("Put that chart away and go to bed."),
      :write(" Nothing you said could have got me into that machine."),
      :write("\n\nOn {day_of(:scan)} I drove as far as the diner."),
      :write(" I skipped the scan to sit with June. I was frightened, and that is where I go."),
    ]
    :rao_4 => [
      :erase_span("Put that chart away", "where I go."),
      :write("No complaints about the service."),
      :move_after("ever does."),
      :write(" I take it that whatever a patient tells you stays"),
    ]

    :kiddo_1 => [
      :write("Kiddo,\n\nThe main shutoff is behind the dryer."),
      :write(" There are some letters on the computer."),
      :write(" Delete them without reading."),
    ]
    :kiddo_2 => [
      :erase(" Delete them without reading."),
      :write(" Read them if you must."),
      :write("\n\nYou held the flashlight for me when you were six."),
      :write(" Most people point it where they are looking."),
      :write(" You pointed it where I was looking."),
    ]
    :kiddo_3 => [
      :erase(" Read them if you must."),
      :write(" I meant every one of them at the time. Whichever you sent was the right one."),
      :move_after("I was looking."),
      :write("\n\nThere. I believe I am going to finish this one."),
      :write("\n\nLove,\nDo"),
    ]
  }
}

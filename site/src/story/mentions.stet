// What a neighbor adds at the memorial about a record that moved them. Each has to make sense after
// any of that person's tributes, or else that tribute needs a row in `Tribute.rewordings`.
import ./exhibits { Exhibit }

pub fn in_speech(exhibit: Exhibit) -> Text? {
  match exhibit {
    :june_march_faucet => """
      And one more thing. It's in her books that she saw some carnations on my counter once, and
      after that she could only write about pie. They were only a thank-you, Dot. There never was
      anybody else.
      """
    :june_specialist => """
      And one more thing. She tried to hand me off to some man in Dayton. Well, she'd just been to
      see one, a specialist, and he'd looked at his shoes. She thought I'd do better mad than sad. I
      can do both, Dot.
      """
    :june_last_faucet => """
      And one more thing. The last job in her books is mine, and it says there that I helped with
      the last turn. I'm prouder of that than of anything I ever baked.
      """

    :teo_ceiling => """
      Oh, and it's in her books, if anybody wants to check. The one that failed was number 11. I
      stopped at 8.
      """
    :teo_dry_tank => """
      Oh, and there was a cobweb in the fill pipe here. It's in her books, with somebody's initials.
      I'm not going to say whose.
      """
    :teo_car_wash => """
      Oh, and she saw some work of mine at the car wash, and put ‘like jewelry’ on the invoice.
      That's going on my business cards.
      """

    :pym_ceiling => """
      One further matter. I have seen the invoice, and the culprit was number 11. Anyone who has
      heard me speak of ‘the boy’ will oblige me by forgetting it. His name is Mr. Barragan.
      """
    :pym_license_board => """
      One further matter. She sat outside the hearing with the heater on. I have come in. I should
      like the difference to be noted.
      """
    :pym_nephew_phones => """
      One further matter. My nephew once telephoned Miss Havlik, in my name, and frightened her out
      of doing right. He had expectations of me. He may now expect a letter.
      """
    :pym_radiator => """
      One further matter. Should anyone come across a story in her books concerning my oilcloth, I
      was looking for crumbs.
      """
    :pym_piano_moved => """
      One further matter. I have seen her invoice for that upright. It is stamped ‘Never billed’,
      and I intend to go on owing it.
      """

    :walt_dry_tank => """
      One other thing. There's a page in her books about the furnace here, with my initials on it,
      and it nearly kept me home. She had it down right. She always did.
      """
    :walt_maple_court => """
      One other thing. She fixed the sink in room 12 while I was doing my wife's hair. She put it in
      her books, and she left out what a mess I made of it.
      """
    :walt_irene_buried => """
      One other thing. She had a look at me at my wife's funeral, and saw what I was carrying, and
      she went and paid it back. This is the same suit. I aim to fill it out.
      """

    :rao_results => """
      I would add that I have seen what she wrote on the day of her results. She billed me for those
      five months afterward, and I no longer think that she meant to collect.
      """
    :rao_water_heater => """
      I would add that she once came about my hot water, and noticed my kitchen light instead. It
      was a sound diagnosis. I have begun turning it off.
      """
    :rao_river_path => """
      I would add that she made very few complaints, and I mistook that for coldness. She had sat on
      a bench by the river, and thought about who might hear them. I shall stop there tomorrow.
      """
    :june_wedding | :teo_stockroom | :walt_will => none
  }
}

pub fn on_chair(exhibit: Exhibit) -> Text? {
  match exhibit {
    :june_march_faucet => """
      On the seat is the good pitcher, empty, with a tag: \"I've seen what she wrote about the
      carnations. She could have asked, and not gone on about pie.\"
      """
    :june_specialist => """
      On the seat is a page from her order pad: \"I know about the specialist in Dayton, and I'm not
      sore about that anymore. It's the rest.\"
      """
    :june_last_faucet => """
      On the seat are a dime and a nickel, taped to a page from her order pad: \"For the last turn.
      I saw she wrote it down.\"
      """

    :teo_ceiling => """
      Masking tape is stuck across the seat, with marker on it: \"number 11. wasn't mine. check her
      books.\"
      """
    :teo_dry_tank => """
      Masking tape is stuck across the seat, with marker on it: \"ask about the cobweb in the fill
      pipe. it's in her books.\"
      """
    :teo_car_wash => """
      Masking tape is stuck across the seat, with marker on it: \"like jewelry. she could have come
      in the back and said so.\"
      """

    :pym_ceiling => """
      There is a postscript: \"She was given the boy. She has since been shown number 11, and does
      not care to be made use of.\"
      """
    :pym_license_board => """
      There is a postscript: \"She had thought of sitting outside with the heater on, as was done at
      the hearing.\"
      """
    :pym_nephew_phones => """
      There is a postscript: \"She apologizes for her nephew and his telephone call, and for nothing
      else.\"
      """
    :pym_radiator => """
      There is a postscript: \"Her oilcloth was her own affair, and ought never to have gone on an
      invoice.\"
      """
    :pym_piano_moved => """
      There is a postscript: \"She has seen the invoice for the upright, and is obliged. Kindly put
      no cups on it.\"
      """

    :walt_dry_tank => """
      A paint chip has been left there, with printing on the back: \"THOSE ARE MY INITIALS ON THE
      FURNACE JOB. I CANNOT SIT THERE.\"
      """
    :walt_maple_court => """
      A paint chip has been left there, with printing on the back: \"THANK HER FOR THE SINK IN ROOM
      12.\"
      """
    :walt_irene_buried => """
      A paint chip has been left there, with printing on the back: \"SHE SAW ME AT THE FUNERAL AND
      SHE PAID IT BACK. I DID GET THE SUIT OUT.\"
      """

    :rao_results => """
      On the seat is a sheet from her prescription pad: \"I have read about the day of her results,
      and I understand her letter. I still count those five months.\"
      """
    :rao_water_heater => """
      On the seat is a sheet from her prescription pad: \"She was right about my kitchen light. It
      is still on.\"
      """
    :rao_river_path => """
      On the seat is a sheet from her prescription pad: \"I have gone to sit on that bench instead.
      I understand about the complaints.\"
      """
    :june_wedding | :teo_stockroom | :walt_will => none
  }
}

expect Exhibit.all.all(it => (in_speech(it) is none) == (it.warmth == 0))
expect Exhibit.all.all(it => (on_chair(it) is none) == (it.warmth == 0))

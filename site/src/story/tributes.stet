// What each neighbor says at the memorial, or what's found on their chair if they stay away. The
// first row that fits is used, so each person's rows end with one that needs nothing.
import ./admissions { Admission }
import ./exhibits { Exhibit }
import ./neighbors { Neighbor }
import ./rewording { Rewording, after, before_mentioning }

pub table Tribute        | from: Neighbor | is_present: Bool | needs: List<Admission> {
  june_skipped_scan      | :june          | true             | [:loved, :skipped_scan]
  june_boat              | :june          | true             | [:loved, :boat]
  june_loved             | :june          | true             | [:loved]
  june_pie               | :june          | true             | [:pie]
  june_old_washer        | :june          | true             | [:old_washer]
  june_new_washer        | :june          | true             | [:new_washer]
  june_plain             | :june          | true             | []
  june_away_skipped_scan | :june          | false            | [:skipped_scan]
  june_away_too_busy     | :june          | false            | [:too_busy]
  june_away              | :june          | false            | []
  teo_boy_to_blame       | :teo           | true             | [:her_joint, :boy_to_blame]
  teo_better_hands       | :teo           | true             | [:her_joint, :better_hands]
  teo_her_joint          | :teo           | true             | [:her_joint]
  teo_van                | :teo           | true             | [:oil_dry, :van]
  teo_plain              | :teo           | true             | []
  teo_away_boy_to_blame  | :teo           | false            | [:boy_to_blame]
  teo_away_her_joint     | :teo           | false            | [:her_joint]
  teo_away_van           | :teo           | false            | [:van]
  teo_away_bad_joint     | :teo           | false            | [:bad_joint]
  teo_away               | :teo           | false            | []
  pym_both_pianos        | :pym           | true             | [:bought_piano, :her_joint]
  pym_bought_piano       | :pym           | true             | [:listened, :bought_piano]
  pym_listened           | :pym           | true             | [:listened]
  pym_oil_dry            | :pym           | true             | [:oil_dry]
  pym_boy_to_blame       | :pym           | true             | [:boy_to_blame]
  pym_plain              | :pym           | true             | []
  pym_away_her_joint     | :pym           | false            | [:her_joint]
  pym_away               | :pym           | false            | []
  walt_paid_debt         | :walt          | true             | [:took_money, :go_tell, :paid_debt]
  walt_go_tell           | :walt          | true             | [:go_tell]
  walt_for_irene         | :walt          | true             | [:took_money, :for_irene]
  walt_cheated           | :walt          | true             | [:cheated]
  walt_plain             | :walt          | true             | []
  walt_away_threat       | :walt          | false            | [:threat]
  walt_away_oil_dry      | :walt          | false            | [:oil_dry]
  walt_away_paid_debt    | :walt          | false            | [:paid_debt]
  walt_away              | :walt          | false            | []
  rao_skipped_scan       | :rao           | true             | [:skipped_scan]
  rao_absolved           | :rao           | true             | [:absolved]
  rao_too_busy           | :rao           | true             | [:too_busy]
  rao_plain              | :rao           | true             | []
  rao_away_five_months   | :rao           | false            | [:five_months]
  rao_away_scan_clean    | :rao           | false            | [:scan_clean]
  rao_away_no_complaints | :rao           | false            | [:no_complaints]
  rao_away               | :rao           | false            | []
}

pub fn Tribute.words(self) -> Text {
  match self {
    :june_skipped_scan => """
      There was a morning in February when she had somewhere else to be, and she came and lay under
      my sink instead. I have been going back and forth about that since I read it. But she loved
      me. I've got it in writing. And if I'd had one morning, I know where I'd have gone.
      """
    :june_boat => """
      Excuse the hat. I was asked out on a boat, and I only just heard. Dot Havlik loved me, and I
      loved her, and we were both waiting until she'd finished with the faucet. The answer is yes,
      Dot. There's pie at the back, everybody. Don't wait to be asked.
      """
    :june_loved => """
      I'm going to say this once, and then I'm going to go see about the coffee. She loved me. It
      was mutual. Anybody here who's saving something up to tell somebody, they are probably in this
      room, and I'll wait.
      """
    :june_pie => """
      She liked my pie. She took the trouble to write and say so. I'd thought there might be...
      well. It was rhubarb, mostly. She liked the rhubarb.
      """
    :june_old_washer => """
      She was the best plumber in three counties, and she couldn't fix one faucet in twenty-nine
      years. I know now that took some doing. I think I know what she meant by it. I'd have liked to
      be sure.
      """
    :june_new_washer => """
      She fixed my faucet, in the end. It's very quiet in the kitchen now. I went in this morning
      with a butter knife and loosened it a little, just to have it to listen to.
      """
    :june_plain => """
      She came in most Tuesdays. She wasn't a talker. I always had the feeling that she was about to
      say something, but it generally turned out to be about the grease trap.
      """
    :june_away_skipped_scan => """
      Six pies, left on the step. The card says: \"I kept her from one place she needed to be. I
      can't face this one.\"
      """
    :june_away_too_busy => """
      A tray of sandwiches, with an invoice. Across the bottom June has written: \"Get a mourner
      from Dayton.\"
      """
    :june_away => """
      The coffee urn from the diner, and a note: \"I'd sooner remember her the way I had her last
      week.\"
      """

    :teo_boy_to_blame => """
      I've seen it in writing that it was me, and I've seen it in writing that it was her. It was
      her. I'm not here because I forgive it. I'm here because she taught me that you stay until
      you've cleaned up.
      """
    :teo_better_hands => """
      It wasn't my joint. I want that said, in here. She let me carry it, and that was a rotten
      thing to do. She also said I had better hands than her. I've been trying to work out which one
      to keep, and I guess it's both. She gave me the hands. If anybody's got a leak, I'm around.
      """
    :teo_her_joint => """
      It was her joint. She wrote it down, and nobody made her. She used to say that any fool can do
      a job right, and what counts is whether you go back. It took her a while. She went back.
      """
    :teo_van => """
      I'm parked outside in her van, so I figured I should come in. There was no heat in this hall
      that night, and some of you knew. I still don't know if my joint would have held. I guess she
      thought it was close.
      """
    :teo_plain => """
      She taught me the trade. Wipe the joint, and don't run the water until you're sure. That's all
      I've got.
      """
    :teo_away_boy_to_blame => """
      A photocopy, folded small. Two words have been circled until the pen went through: \"the
      boy.\"
      """
    :teo_away_her_joint => """
      A note on a car wash coupon: \"i know it was hers now. i thought that would make me want to
      come.\"
      """
    :teo_away_van => """
      Nothing on the chair. But Dot's van is across the street with the engine running, and it stays
      there until the end.
      """
    :teo_away_bad_joint => """
      A foot of copper pipe, with one perfect seam of solder around it. The tag says: \"bad joint.\"
      """
    :teo_away => "He picked up a Saturday shift. He still thinks that he flooded this hall."

    :pym_both_pianos => """
      Miss Havlik ruined my mother's piano, allowed me to persecute a young man for it, and then
      sold her boat to buy me this one. I have tried to make those add up, and they will not. There
      is a kind of music for that. You will kindly not cough.
      """
    :pym_bought_piano => """
      I wish to correct the record. The Rotary has never given anybody anything. This instrument was
      a boat, and it belonged to Miss Havlik. I am going to play the Schubert now, and I should like
      somebody to open a window on the street side.
      """
    :pym_listened => """
      I have had one regular audience in my life, and I reported it to the police. I shall now play
      what she used to hear. I shall be taking all of the repeats.
      """
    :pym_oil_dry => """
      Miss Havlik was a woman who noticed things, such as the level in an oil tank. I shall say no
      more on this solemn occasion. The accounts will be item one on Monday.
      """
    :pym_boy_to_blame => """
      Miss Havlik was badly let down by her staff, and had the integrity to say so in writing. We
      shall not see such honesty again.
      """
    :pym_plain => "She was punctual, and she wiped her feet. I have said less of bishops."
    :pym_away_her_joint => """
      A card, edged in black: \"Mrs. Pym regrets that she is in Dayton, seeing the license board
      about a young man. She believes that the deceased would prefer it.\"
      """
    :pym_away => """
      A card, edged in black: \"Mrs. Pym does not care to sit and look at that ceiling.\"
      """

    :walt_paid_debt => """
      I'm the treasurer here, until Monday. I took the oil money, and that's why the pipe froze. Dot
      found out, and she paid it back, and then she told me to own up anyhow. That's what she was
      like. She'd fix it for nothing, but you had to come and look at what you did.
      """
    :walt_go_tell => """
      It's warm in here, isn't it? It wasn't in January, and that was me. I've told Teo, and now I'm
      telling you. I'd have gone to my grave with it, only Dot went to hers first and left
      instructions.
      """
    :walt_for_irene => """
      Dot knew the worst thing about me, and she went and found out why. Most people stop at the
      first part. I'm not going to tell you what it was. I might next year.
      """
    :walt_cheated => """
      She cheated at cribbage. She was terrible at it, she used to hum. I've brought the board, and
      I'm leaving her pegs where they are, which is two holes further on than they should be.
      """
    :walt_plain => """
      She bought her fittings from me when she could have had them cheaper anywhere. I knew it, and
      she knew I knew.
      """
    :walt_away_threat => "The Grange's account book, squared up on the seat, with his keys on top."
    :walt_away_oil_dry => "Nothing. The blinds at the hardware store are down."
    :walt_away_paid_debt => "An envelope with eleven dollars in it, marked: \"FIRST INSTALLMENT.\""
    :walt_away => "He sends word that he has a cold. He hasn't set foot in this hall since January."

    :rao_skipped_scan => """
      I can't discuss a patient. I can say that I once knew someone who was offered a morning in a
      machine or a morning with a friend, and that I've stopped being certain that she chose wrong.
      """
    :rao_absolved => """
      I don't usually come to these. She was the worst patient I ever had, and she made a house call
      on me. She found where it was leaking, and she shut it off. I've put her chart away.
      """
    :rao_too_busy => """
      If she was rude to you this summer, I'd ask you to consider it a symptom. It tends to present
      in the patients who have the most to leave.
      """
    :rao_plain => "I knew her mostly as a set of numbers. I'm glad to have been shown the rest."
    :rao_away_five_months => """
      White lilies, from a florist in another town. The clinic says that Dr. Rao is taking some time
      away from medicine.
      """
    :rao_away_scan_clean => """
      An appointment card for County General, never used. On the back: \"I should have driven you.\"
      """
    :rao_away_no_complaints => """
      A printed card from the clinic. Under the printing she has begun to write something, and
      stopped.
      """
    :rao_away => "She is on call. She asked to be."
  }
}

pub fn Tribute.rewordings(self) -> List<Rewording> {
  match self {
    :june_pie => [
      after(:record(:march_faucet), """
        She liked my pie. She took the trouble to write and say so, and I know now what stopped her
        there. It was rhubarb, mostly.
        """),
    ]
    :june_away_too_busy => [
      after(:record(:specialist), """
        A tray of sandwiches, with an invoice. June has written something about Dayton across the
        bottom, and then scratched it out.
        """),
    ]
    :teo_van => [
      after(:record(:ceiling), """
        I'm parked outside in her van, so I figured I should come in. There was no heat in this hall
        that night, and some of you knew. All eight of mine held anyway.
        """),
    ]
    :teo_plain => [
      before_mentioning(Exhibit.all, """
        She taught me the trade. Wipe the joint, and don't run the water until you're sure.
        """),
    ]
    :teo_away_van => [
      before_mentioning(Exhibit.all, """
        Dot's van is across the street with the engine running, and it stays there until the end.
        """),
    ]
    :teo_away_bad_joint => [
      after(:record(:ceiling), """
        A foot of copper pipe, with one perfect seam of solder around it. The tag says: \"since she
        mentioned it, this is how mine look.\"
        """),
    ]
    :teo_away => [
      after(:record(:ceiling), """
        He picked up a Saturday shift. He knows who flooded this hall, and that she never told him.
        """),
      after(:record(:dry_tank), """
        He picked up a Saturday shift. He has done enough standing around in this hall, taking all
        of the blame.
        """),
    ]
    :pym_oil_dry => [
      before_mentioning(Exhibit.all, """
        Miss Havlik was a woman who noticed things, such as the level in an oil tank. I shall leave
        that aside on this solemn occasion. The accounts will be item one on Monday.
        """),
    ]
    :pym_boy_to_blame => [
      after(:truth, """
        Miss Havlik once informed me that she had been let down by her staff. She had been let down
        by her own work. I believed her because it suited me.
        """),
    ]
    :pym_away => [
      after(:record(:ceiling), """
        A card, edged in black: \"Mrs. Pym knows what was found in that ceiling, and does not care
        to sit under it.\"
        """),
    ]
    :walt_go_tell => [
      after(:record(:dry_tank), """
        It's warm in here, isn't it? It wasn't in January, and that was me. I've told Teo, and now
        I'm telling you. You'd have heard anyhow, but Dot left instructions that it was to come from
        me.
        """),
    ]
    :walt_for_irene => [
      before_mentioning([:walt_dry_tank, :walt_irene_buried], """
        Dot knew the worst thing about me, and she went and found out why. Most people stop at the
        first part.
        """),
    ]
    :walt_away_oil_dry => [
      before_mentioning(Exhibit.all, """
        The blinds at the hardware store are down.
        """),
    ]
    :walt_away => [
      after(:record(:dry_tank), """
        He sends word that it isn't a cold. He hasn't set foot in this hall since January.
        """),
    ]
    :rao_away_five_months => [
      after(:record(:results), """
        White lilies, brought by hand. The clinic says that Dr. Rao had talked of some time away
        from medicine, but has settled for the afternoon.
        """),
    ]
    else => []
  }
}

pub fn afterward(guests: Int) -> Text {
  match guests {
    0 => """
      You fold the chairs by yourself. All over town people are running baths and filling kettles,
      and nothing leaks.
      """
    1 => """
      Two of you fold the chairs. It doesn't take long. Somewhere in her drafts there were words
      that would have brought the others.
      """
    2 | 3 => """
      They stay to help with the chairs, and are careful with the ones that nobody sat in. Some of
      it got through. Dot would have called it a partial blockage.
      """
    4 => """
      Nobody wants to go home. Somebody puts a plate together, covers it with a napkin, and sets off
      to take it to the one who didn't come.
      """
    else => """
      They are still there at dark, passing the letters around and arguing about what she meant. It
      comes to you that this is how they get finished. Overhead, the pipe ticks as it warms, and
      holds.
      """
  }
}

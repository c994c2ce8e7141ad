// What the neighbors write back about each record. The words may draw on that record, and on the
// writer's own life. responses.tests checks that.
import ./exhibits { Exhibit }
import ./rewording { Rewording, after }

pub fn words(exhibit: Exhibit) -> Text {
  match exhibit {
    :june_march_faucet => """
      I remember those carnations, hon. She made me pay her in money, like a stranger, and I lay
      awake wondering what I'd done. They were only a thank-you from Gil. She could have asked.
      """
    :june_wedding => """
      She's put my sister in capitals. I'd never seen Dot dance once before that wedding, let alone
      twice, and in work boots. It doesn't change anything, hon, but I'm glad she had a good night.
      """
    :june_specialist => """
      She told me she was going up for parts. She drove herself to that specialist and she drove
      herself home, and I expect I asked whether she got what she needed. I'd have closed up and
      gone with her.
      """
    :june_last_faucet => """
      She put my hand in her books. That nut was tight a good while before the last turn, and
      neither of us mentioned it. Fifteen cents, and she's marked it paid in full. I suppose it is.
      """

    :teo_ceiling => """
      number 11. i did 1 to 8. it wasn't mine. it was never mine. she worked that out and stuck it
      in a drawer, and i get it off an invoice. i wanted to hear it from her
      """
    :teo_dry_tank => """
      a cobweb. in the fill pipe. so the place was freezing that night and Walt signed for oil that
      never came. nobody brought that up when they took my card
      """
    :teo_stockroom => """
      a cot behind the paint?? i buy sponges off him ten feet from there. she built him a whole
      shower and never billed it. doesn't do anything for me but i kind of wish i didn't know
      """
    :teo_car_wash => """
      \"like jewelry.\" yeah i was in the back. i could see her boots under the door. nice of her,
      but eleven good ones don't make up for the one i blew
      """

    :pym_ceiling => """
      Number 11. He tells me that he stopped at number 8, and I am able to count. Her own work,
      then, and she knew it. I have been mistaken in a young man, at the top of my voice.
      """
    :pym_license_board => """
      I was inside, giving my evidence at the hearing, and I remember an engine running. I cannot
      think what she supposed she had to add. She was fond of him, I dare say.
      """
    :pym_nephew_phones => """
      My nephew had no instructions from me to telephone anybody. He was a grasping infant. But I do
      not see why she troubled to write it down, since she had nothing to fear from him.
      """
    :pym_radiator => """
      She had no business letting herself in, and you had none bringing this here. What I do upon my
      own oilcloth is not a matter for the accounts. I can bear a good deal, but I will not be
      pitied.
      """
    :pym_piano_moved => """
      Twenty-four hundred dollars, never billed. Then it was she who left that upright on the stage,
      and I have thanked the wrong people in four pages. I have had to sit down on the stairs.
      """

    :walt_dry_tank => """
      THOSE ARE MY INITIALS. I WILL NOT SAY THEY ARE NOT. SHE HAS PUT THEM IN HER BOOKS, COBWEB AND
      ALL, AND BOOKS GET KEPT. I HAVE TURNED THE SIGN AROUND.
      """
    :walt_maple_court => """
      I FORGOT DOT WAS UNDER THE SINK IN ROOM 12. I WAS NEVER ANY GOOD WITH THE PINS BUT IRENE WOULD
      HOLD STILL FOR ME. AND THEN DOT STOPPED AND READ THE RATES. NOBODY ELSE EVER DID.
      """
    :walt_will => """
      TWENTY MINUTES IS ABOUT RIGHT FOR DOT. I DO NOT KNOW WHAT DEBTS SHE MEANT. SHE WAS ALL SQUARE
      AT THE STORE.
      """
    :walt_irene_buried => """
      I THOUGHT THE SUIT HAD GOT BIG. SHE STOOD AT THE BACK AT THE FUNERAL AND I SAW SHE LOOKED
      POORLY BUT I DID NOT GO OVER.
      """

    :rao_results => """
      “It isn't coffee.” I have the radiologist's report, which runs to four pages and says less. It
      does not mention that the cup was full, or that she was by herself when she got the results.
      """
    :rao_water_heater => """
      I thought that I had covered it with a newspaper. Soft as a rag: yes. It is an odd thing to
      find that one has been examined, and so accurately. I see that I also paid her twice.
      """
    :rao_river_path => """
      So she did take the walk. I prescribed it with no hope at all. We must have gone straight past
      that bench, June and I, talking. I wish she had called out.
      """
  }
}

pub fn rewordings(exhibit: Exhibit) -> List<Rewording> {
  match exhibit {
    :june_march_faucet => [
      after(:record(:wedding), """
        So these are the flowers she had on her mind at the wedding. She made me pay her in money
        that day, like a stranger. All that stewing over carnations, hon, and she could have asked.
        """),
    ]
    :june_wedding => [
      after(:record(:march_faucet), """
        So the wedding is where she found out about the carnations. No wonder she danced. I put it
        down to the punch. It doesn't change anything, hon, but I'm glad she had a good night.
        """),
    ]
    :june_specialist => [
      after(:passage(:boat), """
        So she asked me out, and then she asked a specialist whether she could keep the date. She
        told me she was going up for parts. I'd have closed up and gone with her.
        """),
    ]
    :teo_ceiling => [
      after(:passage(:her_joint), """
        number 11. i'd already read it was hers but it's different watching her count. from both
        ends. she really wanted a different answer
        """),
    ]
    :teo_dry_tank => [
      after(:passage(:took_money), """
        i'd read about the oil money. not the cobweb though. she wrote it up like any other job.
        nobody brought that up when they took my card
        """),
      after(:passage(:oil_dry), """
        i knew there was no heat but that was just her saying so. this has his initials. and a
        cobweb. nobody brought that up when they took my card
        """),
    ]
    :teo_stockroom => [
      after(:passage(:for_irene), """
        i knew about his wife. he left out the cot behind the paint. she built him a whole shower
        and never billed it. doesn't do anything for me but that's her
        """),
      after(:record(:dry_tank), """
        first his initials and now a cot behind the paint. i was enjoying being mad at him. doesn't
        do anything for me but i kind of wish i didn't know
        """),
    ]
    :teo_car_wash => [
      after(:truth, """
        \"like jewelry.\" yeah i was in the back. i could see her boots under the door. she stood
        there forever and neither of us opened it
        """),
    ]
    :pym_ceiling => [
      after(:passage(:her_joint), """
        Number 11. I had already read that it was hers, and did not require the arithmetic. I let
        him take me through it nevertheless.
        """),
    ]
    :pym_license_board => [
      after(:truth, """
        I was inside, giving my evidence at the hearing, and I remember an engine running. I asked
        to have the window shut.
        """),
    ]
    :pym_nephew_phones => [
      after(:truth, """
        My nephew had no instructions from me to telephone anybody. He was a grasping infant, and we
        made the mistake of educating him.
        """),
    ]
    :pym_piano_moved => [
      after(:passage(:bought_piano), """
        I knew whom I had to thank for the piano. I did not know that she had got that upright onto
        the stage herself, in the dark, in her condition. I have had to sit down on the stairs.
        """),
    ]
    :walt_will => [
      after(:passage(:her_joint), """
        TWENTY MINUTES IS ABOUT RIGHT FOR DOT. I CAN GUESS WHAT DEBTS SHE MEANT SEEING AS IT WAS
        HERS THAT LEAKED. I HOPE NO LAWYER ASKS ME THAT.
        """),
    ]
    else => []
  }
}

// What a neighbor makes of a record and the fact that it counts only with. Either may have come
// first.
pub fn on_joining(exhibit: Exhibit) -> Text? {
  match exhibit {
    :june_march_faucet => """
      And then she went home and wrote to me about pie. I took that for all she had to say. It was
      all she thought she was allowed, with those carnations sitting there. I'm not angry anymore.
      """
    :june_specialist => """
      So that's what she had in Dayton. The specialist looked at his shoes, and she came home and
      wrote me off, so I'd be glad to be rid of her. Well, it didn't take, Dot.
      """
    :teo_car_wash => """
      i keep going back to the car wash invoice. if the one at the Grange wasn't mine then \"like
      jewelry\" isn't her being nice. it's just what my work looks like
      """
    :pym_ceiling => """
      I have laid the invoice beside the letter in which she gives me the boy. Number 11 was her own
      work. I insisted upon having somebody, and I have been made a party to a slander.
      """
    :pym_license_board => """
      I keep returning to the day of the hearing. The fault was her own work, and she sat outside
      with the heater on while I swore away his living. She had only to climb the steps.
      """
    :pym_nephew_phones => """
      I have gone back to my nephew's call. The fault was her own work, and he as good as told her
      that to say so would cost her the roof over her head. I should like to call her silence
      wicked. But she was afraid, and of me.
      """
    :walt_irene_buried => """
      SO THAT IS WHY SHE PAID IT BACK. I TOOK IT FOR A BILL I COULD NEVER SETTLE. SHE SAW ME AT THE
      FUNERAL AND PICKED UP THE OTHER END, THAT IS ALL.
      """
    :rao_results => """
      So she wrote that with the results still in her hand. I had been reading those five months as
      a second opinion. They were a cry of pain, and I do know about those. One does not take them
      personally.
      """
    :rao_river_path => """
      I thought that a want of complaints was the best she could say of me. But she had seen from
      that bench whom I talk to. She was not being cold. She was being careful of somebody, and I
      can respect a confidence.
      """
    else => none
  }
}

expect Exhibit.all.all(it => (on_joining(it) is none) == (it.only_with is none))

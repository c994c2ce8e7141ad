// What the neighbors write back about each passage. The words may draw on the passages that the
// reaction needs, and on the writer's own life, but on nothing else in the drafts.
// responses.tests checks that, and needs a cue for each new reply.
import ./reactions { Reaction }
import ./rewording { Rewording, after }

pub fn words(reaction: Reaction) -> Text {
  match reaction {
    :june_old_washer => """
      She thought that was her doing? I have been out there with a butter knife every Monday night
      since 1974, backing off the nut. Between the two of us it's a wonder that faucet stayed on the
      wall.
      """
    :june_loved => """
      I read that standing up, and then I read it on the floor of the walk-in, where nobody comes.
      I'd have said yes. Any Tuesday. She only had to come out from under the sink.
      """
    :june_pie => """
      Well, it's good pie. I don't know why that should make me so angry. I kept turning the page
      over to see if there was more.
      """
    :june_boat => """
      I bought a hat for that boat, years ago, in case it ever came up. It's still got the tag on.
      """
    :june_too_busy => """
      Dayton. All those years I kept the end stool for her and told people it was broken. I suppose
      I had the wrong idea, and it's as well to know.
      """
    :june_new_washer => "I know she did. It hasn't dripped once. I can't tell you how I hate it."
    :june_skipped_scan => """
      I remember that morning. She stayed three hours and I kept cutting her more pie so she
      wouldn't go. I was pleased with myself. I kept her there. How am I supposed to open up
      tomorrow?
      """
    :june_loved_and_skipped_scan => """
      I have laid the one letter next to the other. If that's how she felt, then she spent that
      morning where she wanted to. I'm going to try to let her have it.
      """
    :june_five_months => """
      That was a wicked thing to write to Nalini, and I'm surprised at you for putting a stamp on
      it.
      """
    :june_bad_joint => """
      That boy has been ordering toast since January because he can't run to eggs. He didn't need
      telling twice.
      """
    :june_her_joint => """
      Oh, Dot. So that's why she quit coming in at the hour he does. I could shake her.
      """
    :june_van => """
      I'll be glad to see it out front again. I'll look up every time, but I'll be glad.
      """
    :june_bought_piano => "She told me she'd gone off fishing."
    :june_boat_and_bought_piano => """
      So she asked me out on it, and then she went and turned it into a piano. I suppose I can wear
      the hat to a recital.
      """

    :teo_bad_joint => """
      yeah she mentioned. in front of everybody i know. i still go through all eight of them at
      night trying to feel which one it was
      """
    :teo_her_joint => """
      i had to go sit in somebody's Buick. all year i thought i couldn't trust my own hands. i am so
      mad at her i can't see. and it's like somebody got off my chest. both
      """
    :teo_oil_dry => """
      so that's why it was so cold in there. he sold me a snow shovel the week after and asked how i
      was holding up
      """
    :teo_nobodys_fault => "cool. nobody lost his license then. nobody dries cars now"
    :teo_better_hands => """
      three years and the most i ever got was \"that'll do.\" i've read this line like forty times
      """
    :teo_van => "she never even let me drive it. i'm not moving the seat"
    :teo_boy_to_blame => "so it's in writing now. \"the boy.\" she was at my graduation"
    :teo_better_hands_and_boy_to_blame => """
      so i get the nice one and the lady with the lawyer gets that one. which was she lying in
      """
    :teo_nobodys_fault_and_her_joint => """
      so it was somebody's fault after all. she could tell other people but not me. that's her all
      over
      """
    :teo_took_money_and_for_irene => """
      i wanted to hit him and then i got to the part about his wife. she used to give me suckers out
      of the nail bin. we just stood there. i did his car for free
      """
    :teo_old_washer => "I KNEW IT. she never once let me do the diner"
    :teo_pie => "it was not about the pie. i was there. she used to comb her hair in the van"
    :teo_too_busy => "she did it to June too?? who was she even keeping"

    :pym_boy_to_blame => """
      Thank you. It is what I asked for, and I have filed it. I had expected to feel rather better
      than I do.
      """
    :pym_her_joint => """
      Then I have ruined a young man on her word. I have written to the license board this morning,
      by the first post. I find I am able to be grateful for the truth without being at all grateful
      to her.
      """
    :pym_oil_dry => """
      I said at the time that the hall was like a tomb, and I was told that it was my circulation.
      It is a comfort to have been right.
      """
    :pym_listened => """
      I knew the van. I supposed she was avoiding work, and I once reported it. Forty years I have
      believed that nobody in this town was listening. I should have taken the repeats.
      """
    :pym_bought_piano => """
      I wrote the Rotary four pages. They have had it FRAMED. Oh, the impossible woman. It is a
      perfectly dreadful instrument and I shall play it until I die.
      """
    :pym_boy_to_blame_and_her_joint => """
      I now have it in writing both ways. One of these was set down to please me, and I am ashamed
      to see that it did.
      """
    :pym_took_money => """
      I have sat beside that man at every meeting since the flood, and he has passed me the mints.
      """
    :pym_took_money_and_for_irene => """
      Irene turned pages for me for nineteen years. I find that the minutes need not record
      everything.
      """
    :pym_cheated => """
      I cannot think why he was so pleased about it. He was weeping with laughter. I had to move
      that we adjourn.
      """

    :walt_cheated => """
      HA. I KNOW SHE DID. I DRILLED TWO EXTRA HOLES ON HER SIDE IN 1990 TO MAKE IT FAIR. FIRST TIME
      I HAVE LAUGHED SINCE CHRISTMAS.
      """
    :walt_took_money => """
      SO SHE KNEW. AND NOW YOU DO. IT WAS GOING TO BE FOR TWO WEEKS AND THE PAPER SAID MILD.
      """
    :walt_threat => """
      SHE WOULD HAVE BEEN WITHIN HER RIGHTS. FIFTY YEARS WE WERE FRIENDS. I HAVE PUT MY KEYS IN AN
      ENVELOPE IN CASE YOU MEAN TO SEE IT THROUGH.
      """
    :walt_for_irene => """
      I NEVER TOLD A SOUL THAT. THEY WERE GOING TO MOVE HER TO THE COUNTY HOME AND SHE HAD ONLY JUST
      LEARNED WHERE THE WINDOW WAS. I DID NOT THINK ANYBODY WOULD EVER KNOW WHY.
      """
    :walt_her_joint => """
      SO THERE WERE TWO OF US CROSSING THE STREET. WE COULD HAVE BEEN ASHAMED TOGETHER AND HAD A
      GAME.
      """
    :walt_go_tell => "SHE ALWAYS DID GIVE ME THE HEAVY END. ALL RIGHT. I AM GETTING MY COAT."
    :walt_paid_debt => """
      I THOUGHT THE BANK HAD MADE A MISTAKE. HOW DO YOU THANK A PERSON FOR THAT. HOW DO YOU SIT IN A
      ROOM WITH HER PICTURE.
      """
    :walt_oil_dry => """
      SHE COULD HAVE SAID IT TO MY FACE AND LEFT IT THERE. I HAD TO READ IT OFF SOMEBODY ELSE'S MAIL
      WITH A CUSTOMER WAITING. IT IS TRUE. I HAVE CLOSED EARLY.
      """
    :walt_oil_dry_and_for_irene => """
      I AM GOING TO BELIEVE SHE WROTE THE HARD ONE FIRST. DO NOT TELL ME IF I AM WRONG.
      """
    :walt_boy_to_blame => """
      I WAS ASKED IF I DID NOT THINK THAT SETTLED IT. I SAID I SUPPOSED SO. I HAVE NOT BEEN ABLE TO
      EAT.
      """

    :rao_scan_clean => """
      There was no scan that winter. County told me she never checked in. She would sooner lie to me
      than be looked after by me, and I keep asking myself what I did to make that the easier thing.
      """
    :rao_five_months => """
      A hundred and forty days. I had already counted. It is almost restful to hear it from someone
      else.
      """
    :rao_absolved => """
      I have said that sentence to a great many families, and I never knew whether it did anything.
      It does. I believe I shall sleep.
      """
    :rao_skipped_scan => """
      As her doctor, I am appalled. I have also seen what we would have found that morning, and what
      little we could have done about it. I am not sure that I could have prescribed better.
      """
    :rao_no_complaints => """
      That is what one writes on the card in a motel. It was civil of her. I have enough complaints
      about the service for both of us.
      """
    :rao_loved => """
      I took her pulse once while June was crossing the street outside. I very nearly referred her
      to a cardiologist.
      """
    :rao_too_busy => """
      I have seen this often enough: they get their news, and they start picking fights with whoever
      it will hurt most to leave. It had not occurred to me until now that she might have been doing
      it to me, too.
      """
    :rao_new_washer => """
      I know what that hand could do by the end. It would have been like threading a needle in a
      mitten. She was not only my patient, and I had rather lost sight of that.
      """
  }
}

pub fn rewordings(reaction: Reaction) -> List<Rewording> {
  match reaction {
    :june_bought_piano => [
      after(:record(:specialist), """
        She told me she'd gone off fishing. After that specialist, I know what she meant.
        """),
    ]
    :teo_bad_joint => [
      after(:passage(:her_joint), """
        yeah she mentioned. funny thing to get in the mail now that i know it was hers
        """),
    ]
    :teo_her_joint => [
      after(:record(:ceiling), """
        i already had number 11 so i knew it was hers. didn't think her saying it would matter. i
        had to go sit in somebody's Buick
        """),
    ]
    :teo_oil_dry => [
      after(:record(:dry_tank), """
        no heat, yeah. i saw his initials. didn't know she was telling people
        """),
      after(:passage(:took_money), """
        i already read about the oil money. still. no heat, and he sold me a snow shovel
        """),
    ]
    :teo_boy_to_blame => [
      after(:record(:ceiling), """
        \"the boy.\" i've seen number 11 so that just bounces off. mostly. she was at my graduation
        """),
    ]
    :teo_better_hands_and_boy_to_blame => [
      after(:record(:ceiling), """
        so i get the nice one and the lady with the lawyer gets that one. at least number 11 tells
        me which is the lie
        """),
      after(:passage(:her_joint), """
        so i get the nice one and the lady with the lawyer gets that one. at least i know which is
        the lie. it was hers, she says so herself
        """),
    ]
    :teo_nobodys_fault_and_her_joint => [
      after(:record(:ceiling), """
        so i get \"nobody's fault\" and have to find out it was hers from number 11. she could tell
        other people but not me. that's her all over
        """),
    ]
    :teo_took_money_and_for_irene => [
      after(:record(:stockroom), """
        so that's why the cot. i wanted to hit him and then i got to the part about his wife. we
        just stood there. i did his car for free
        """),
      after(:record(:dry_tank), """
        i've wanted to hit him since i saw his initials. then i got to the part about his wife. we
        just stood there. i did his car for free
        """),
    ]
    :pym_boy_to_blame => [
      after(:record(:ceiling), """
        It is what I asked for. Having been shown number 11, I cannot think where to file it.
        """),
      after(:passage(:her_joint), """
        It is what I asked for. Since it was her own work, I cannot think where to file it.
        """),
    ]
    :pym_her_joint => [
      after(:record(:ceiling), """
        Number 11 had told me as much, but this is a confession, and the license board shall have a
        copy. I find that it is worse to hear her say it. She could have done so at any time.
        """),
    ]
    :pym_boy_to_blame_and_her_joint => [
      after(:record(:ceiling), """
        I now have it in writing both ways, and number 11 to settle the matter. The false one was
        set down to please me, and I am ashamed that she thought it would.
        """),
    ]
    :walt_cheated => [
      after(:record(:dry_tank), """
        HA. I DRILLED TWO EXTRA HOLES ON HER SIDE IN 1990 TO MAKE IT FAIR. SHE MUST HAVE WRITTEN
        THIS BEFORE SHE FOUND MY INITIALS. IT IS GOOD TO HEAR FROM HER BACK THEN.
        """),
    ]
    :walt_took_money => [
      after(:record(:dry_tank), """
        I DID NOT SUPPOSE SHE COULD SEE MY INITIALS AND NOT WORK OUT THE OIL MONEY. IT WAS GOING TO
        BE FOR TWO WEEKS AND THE PAPER SAID MILD.
        """),
    ]
    :walt_go_tell => [
      after(:record(:dry_tank), """
        SHE ALWAYS DID GIVE ME THE HEAVY END. HE HAS SEEN MY INITIALS SO HE MAY AS WELL HAVE THE
        REST. I AM GETTING MY COAT.
        """),
    ]
    :walt_paid_debt => [
      after(:record(:dry_tank), """
        SO SHE FOUND MY INITIALS AND WHAT SHE DID ABOUT IT WAS GO TO THE BANK. HOW DO YOU SIT IN A
        ROOM WITH HER PICTURE.
        """),
    ]
    :walt_oil_dry => [
      after(:record(:dry_tank), """
        FIRST MY INITIALS IN HER BOOKS AND NOW MY WHOLE NAME IN SOMEBODY ELSE'S MAIL. SHE COULD HAVE
        SAID IT TO MY FACE AND LEFT IT THERE. I HAVE CLOSED EARLY.
        """),
    ]
    :walt_boy_to_blame => [
      after(:record(:dry_tank), """
        THERE IS THE BOY DOWN FOR IT, AND ME SITTING THERE KNOWING WHOSE INITIALS ARE IN HER BOOKS.
        I CANNOT EAT.
        """),
      after(:passage(:her_joint), """
        I KNOW IT WAS HERS AND THERE IS THE BOY DOWN FOR IT ANYHOW. I CANNOT EAT.
        """),
    ]
    :rao_too_busy => [
      after(:record(:results), """
        I have seen this often enough: they get their results, and they start picking fights with
        whoever it will hurt most to leave. Having read her account of that day, I might have
        predicted it.
        """),
      after(:record(:river_path), """
        I have seen this often enough: they get their news, and they start picking fights with
        whoever it will hurt most to leave. And then they sit on a bench and watch that person go
        by.
        """),
    ]
    else => []
  }
}

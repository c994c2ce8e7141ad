// What the neighbors write back about each passage. The words may draw on the passages that the
// reaction needs, and on the writer's own life, but on nothing else in the drafts.
import ./reactions { Reaction }

pub fn words(reaction: Reaction) -> Text {
  match reaction {
    :june_old_washer => """
      She thought that was her doing? I have been out there with a butter knife every Monday night
      since 1974, backing off the nut. Between the two of us it's a wonder that faucet stayed on the
      wall.
      """
    :june_loved => """
      I read that standing up, and then I read it on the floor of the walk-in, where nobody comes.
      I'd have said yes. Any Tuesday. She only had to come out from under the sink.
      """
    :june_pie => """
      Well, it's good pie. I don't know why that should make me so angry. I kept turning the page
      over to see if there was more.
      """
    :june_boat => """
      I bought a hat for that boat, years ago, in case it ever came up. It's still got the tag on.
      """
    :june_too_busy => """
      Dayton. All those years I kept the end stool for her and told people it was broken. I suppose
      I had the wrong idea, and it's as well to know.
      """
    :june_new_washer => "I know she did. It hasn't dripped once. I can't tell you how I hate it."

    :teo_bad_joint => """
      yeah she mentioned. in front of everybody i know. i still go through all eight of them at
      night trying to feel which one it was
      """
    :teo_her_joint => """
      i had to go sit in somebody's Buick. all year i thought i couldn't trust my own hands. i am so
      mad at her i can't see. and it's like somebody got off my chest. both
      """
    :teo_oil_dry => """
      so that's why it was so cold in there. he sold me a snow shovel the week after and asked how i
      was holding up
      """
    :teo_nobodys_fault => "cool. nobody lost his license then. nobody dries cars now"
    :teo_better_hands => """
      three years and the most i ever got was \"that'll do.\" i've read this line like forty times
      """
    :teo_van => "she never even let me drive it. i'm not moving the seat"

    :pym_boy_to_blame => """
      Thank you. It is what I asked for, and I have filed it. I had expected to feel rather better
      than I do.
      """
    :pym_her_joint => """
      Then I have ruined a young man on her word. I have written to the license board this morning,
      by the first post. I find I am able to be grateful for the truth without being at all grateful
      to her.
      """
    :pym_oil_dry => """
      I said at the time that the hall was like a tomb, and I was told that it was my circulation.
      It is a comfort to have been right.
      """
    :pym_listened => """
      I knew the van. I supposed she was avoiding work, and I once reported it. Forty years I have
      believed that nobody in this town was listening. I should have taken the repeats.
      """
    :pym_bought_piano => """
      I wrote the Rotary four pages. They have had it FRAMED. Oh, the impossible woman. It is a
      perfectly dreadful instrument and I shall play it until I die.
      """

    :walt_cheated => """
      HA. I KNOW SHE DID. I DRILLED TWO EXTRA HOLES ON HER SIDE IN 1990 TO MAKE IT FAIR. FIRST TIME
      I HAVE LAUGHED SINCE CHRISTMAS.
      """
    :walt_took_money => """
      SO SHE KNEW. AND NOW YOU DO. IT WAS GOING TO BE FOR TWO WEEKS AND THE PAPER SAID MILD.
      """
    :walt_threat => """
      SHE WOULD HAVE BEEN WITHIN HER RIGHTS. FIFTY YEARS WE WERE FRIENDS. I HAVE PUT MY KEYS IN AN
      ENVELOPE IN CASE YOU MEAN TO SEE IT THROUGH.
      """
    :walt_for_irene => """
      I NEVER TOLD A SOUL THAT. THEY WERE GOING TO MOVE HER TO THE COUNTY HOME AND SHE HAD ONLY JUST
      LEARNED WHERE THE WINDOW WAS. I DID NOT THINK ANYBODY WOULD EVER KNOW WHY.
      """
    :walt_her_joint => """
      SO THERE WERE TWO OF US CROSSING THE STREET. WE COULD HAVE BEEN ASHAMED TOGETHER AND HAD A
      GAME.
      """
    :walt_go_tell => "SHE ALWAYS DID GIVE ME THE HEAVY END. ALL RIGHT. I AM GETTING MY COAT."
    :walt_paid_debt => """
      I THOUGHT THE BANK HAD MADE A MISTAKE. HOW DO YOU THANK A PERSON FOR THAT. HOW DO YOU SIT IN A
      ROOM WITH HER PICTURE.
      """

    :rao_scan_clean => """
      There was no scan that winter. County told me she never checked in. She would sooner lie to me
      than be looked after by me, and I keep asking myself what I did to make that the easier thing.
      """
    :rao_five_months => """
      A hundred and forty days. I had already counted. It is almost restful to hear it from someone
      else.
      """
    :rao_absolved => """
      I have said that sentence to a great many families, and I never knew whether it did anything.
      It does. I slept nine hours.
      """
    :rao_skipped_scan => """
      As her doctor, I am appalled. I have also seen what we would have found that morning, and what
      little we could have done about it. I am not sure that I could have prescribed better.
      """
  }
}

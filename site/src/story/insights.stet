// What the player learns by finding a sitting's cause. Starting a draft isn't a change of mind, so
// first sittings have none, and nor does the player's own letter.
import ./sittings { Sitting }

pub fn into(sitting: Sitting) -> Text? {
  match sitting {
    :june_2 => """
      She saw a man's flowers and lost her nerve. It took five keys to turn the love of her life
      into a restaurant review.
      """
    :june_3 => """
      The carnations were only a thank-you. For three weeks this draft said just what she meant, and
      she was happy.
      """
    :june_4 => """
      She wasn't going to be fit for September. She thought that June would find it easier to be
      angry than bereaved.
      """
    :june_5 => """
      She couldn't be cruel after that. Fixing the faucet was as near as she could get to saying
      goodbye.
      """
    :teo_2 => """
      Number 11 was one of hers. She never told Teo. The invoice would clear him, but it would mean
      far more to him in her own words, in anybody's letter.
      """
    :teo_3 => """
      The hall had no heat. With someone else to blame, her confession lasted another few minutes.
      Teo would take this straight to Walt.
      """
    :teo_4 => """
      She had seen how Walt was living. She took his name out, and didn't put her own back.
      """
    :teo_5 => """
      He was doing her kind of work for nothing, on his lunch break. She left him everything but the
      truth.
      """
    :pym_2 => """
      She sat outside while they took his license. If Mrs. Pym read this version she would put it
      right, though she might not forgive it.
      """
    :pym_3 => """
      The house and the van were all she had, and she was scared. Mrs. Pym would not keep an
      accusation like this to herself.
      """
    :pym_4 => "She had been writing to a complainant. Then she saw a woman with no piano."
    :pym_5 => """
      She could give up the boat and say nothing. What she couldn't bear was the Rotary getting the
      credit.
      """
    :walt_2 => """
      His initials were beside oil that never came. She wrote this within the hour, before she had
      asked herself why.
      """
    :walt_3 => """
      The fees went up just before the oil money vanished. Walt has never had anybody understand
      that.
      """
    :walt_4 => """
      She did have one debt. If Walt carried the truth to Teo, her other letters would be free to
      say something else.
      """
    :walt_5 => """
      She paid what he owed, and then took back all that she had asked of him. For a moment, the
      letter did both.
      """
    :rao_2 => "It wasn't coffee. At four in the morning she needed it to be somebody's fault."
    :rao_3 => """
      The doctor was already blaming herself. The first thing Dot wrote would set her free. The
      second would land on June.
      """
    :rao_4 => """
      Whatever letter Dr. Rao gets, June may read too. To spare June, she erased the forgiveness
      along with the rest.
      """
    :june_1 | :teo_1 | :pym_1 | :walt_1 | :rao_1 | :kiddo_1 | :kiddo_2 | :kiddo_3 => none
  }
}

pub const turning_points: List<Sitting> = Sitting.all.filter(sitting => into(sitting) is not none)

// When one neighbor shows a letter or a record to another. This is the only way that news travels.
import ./admissions { Admission }
import ./events { Event }
import ./exhibits { Fact }
import ./neighbors { Neighbor }

// Two who are `comparing` have each had a letter, and the one shows their own. `on_reading` sends
// them straight over with any letter that has that passage, and `on_seeing` with that record.
pub type Occasion = comparing | on_reading(Admission) | on_seeing(Event)

// The first row that fits is used, so urgent news doesn't wait for the next committee meeting.
// A row doesn't fit a letter that has any of its secrets.
pub table Habit        | from: Neighbor | to: Neighbor | occasion: Occasion         | secrets: List<Admission> {
  teo_clears_his_name  | :teo           | :pym         | :on_reading(:her_joint)    | []
  pym_makes_amends     | :pym           | :teo         | :on_reading(:her_joint)    | []
  pym_rubs_it_in       | :pym           | :teo         | :on_reading(:boy_to_blame) | []
  pym_shares_the_blame | :pym           | :teo         | :on_reading(:oil_dry)      | []
  walt_owns_up         | :walt          | :teo         | :on_reading(:go_tell)      | []
  teo_confronts_walt   | :teo           | :walt        | :on_reading(:oil_dry)      | []
  pym_confronts_walt   | :pym           | :walt        | :on_reading(:oil_dry)      | [:listened]
  pym_tells_the_diner  | :pym           | :june        | :on_reading(:bought_piano) | []
  june_walks_with_rao  | :june          | :rao         | :comparing                 | []
  rao_walks_with_june  | :rao           | :june        | :comparing                 | []
  june_serves_teo      | :june          | :teo         | :comparing                 | [:loved, :boat]
  teo_eats_at_junes    | :teo           | :june        | :comparing                 | []
  walt_sits_with_pym   | :walt          | :pym         | :comparing                 | [:took_money, :paid_debt]
  pym_sits_with_walt   | :pym           | :walt        | :comparing                 | [:listened]
  teo_proves_it        | :teo           | :pym         | :on_seeing(:ceiling)       | []
  teo_asks_about_oil   | :teo           | :walt        | :on_seeing(:dry_tank)      | []
}

// Someone `knowing` better shows nobody a letter that has the `lie` without the `confession`,
// whatever their habits.
pub data Scruple { knowing: Fact, lie: Admission, confession: Admission }

pub table scruple_of(neighbor: Neighbor) -> Scruple? {
  :pym => Scruple { knowing: :truth, lie: :boy_to_blame, confession: :her_joint }
  else => none
}

// How it happened, as told by the one who was shown the letter.
pub fn Habit.scene(self) -> Text {
  match self {
    :june_walks_with_rao => """
      June brought her letter on our walk, since I'd had one too. I read it on the bench.
      """
    :rao_walks_with_june => """
      Nalini had hers in her coat on our walk. She didn't want to, but I'd shown her mine.
      """
    :june_serves_teo => "June saw my envelope at breakfast and slid hers down the counter"
    :teo_eats_at_junes => "Teo heard I'd had one too, and left his by the register for me to read."
    :walt_sits_with_pym => """
      Mr. Brandvold produced his own letter at the Grange committee, under Other Business.
      """
    :pym_sits_with_walt => "ADELAIDE HEARD I HAD A LETTER SO SHE MADE ME READ HERS AT COMMITTEE."
    :teo_clears_his_name => """
      Young Mr. Barragan came to my door in his wet boots, and held a letter against the glass.
      """
    :pym_makes_amends => """
      Mrs. Pym came to the car wash. on foot. she handed me a letter and stood there in the spray
      """
    :pym_rubs_it_in => "Mrs. Pym sent me a photocopy of hers. for my records, she says"
    :pym_shares_the_blame => "Mrs. Pym left a copy of hers under my wiper. no note"
    :walt_owns_up => "Walt drove into the car wash with his window down and handed me his letter"
    :teo_confronts_walt => "TEO CAME IN AND LAID A LETTER ON MY COUNTER AND DID NOT SAY ANYTHING."
    :pym_confronts_walt => "ADELAIDE CAME IN THE STORE WITH A LETTER AND HELD IT UP TO MY FACE."
    :pym_tells_the_diner => """
      Adelaide Pym came in with no hat on and made me read hers, in the middle of the lunch rush.
      """
    :teo_proves_it => """
      Young Mr. Barragan has been here, and showed me one of your aunt's invoices. He had run all the
      way, and could only point.
      """
    :teo_asks_about_oil => "TEO CAME IN AND PUT ONE OF HER INVOICES ON MY SCALE AND WAITED."
  }
}

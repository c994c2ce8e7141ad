// A neighbor reacts once they have read every passage that the reaction needs.
import ./admissions { Admission }
import ./neighbors { Neighbor }

pub table Reaction                  | reader: Neighbor | needs: List<Admission>         | warmth: Int {
  june_old_washer                   | :june            | [:old_washer]                  | 2
  june_loved                        | :june            | [:loved]                       | 4
  june_pie                          | :june            | [:pie]                         | 0
  june_boat                         | :june            | [:boat]                        | 1
  june_too_busy                     | :june            | [:too_busy]                    | -3
  june_new_washer                   | :june            | [:new_washer]                  | 1
  june_skipped_scan                 | :june            | [:skipped_scan]                | -5
  june_loved_and_skipped_scan       | :june            | [:loved, :skipped_scan]        | 2
  june_five_months                  | :june            | [:five_months]                 | -1
  june_bad_joint                    | :june            | [:bad_joint]                   | -1
  june_her_joint                    | :june            | [:her_joint]                   | 0
  june_van                          | :june            | [:van]                         | 1
  june_bought_piano                 | :june            | [:bought_piano]                | 1
  june_boat_and_bought_piano        | :june            | [:boat, :bought_piano]         | 1
  teo_bad_joint                     | :teo             | [:bad_joint]                   | -2
  teo_her_joint                     | :teo             | [:her_joint]                   | 4
  teo_oil_dry                       | :teo             | [:oil_dry]                     | 1
  teo_nobodys_fault                 | :teo             | [:nobodys_fault]               | -1
  teo_better_hands                  | :teo             | [:better_hands]                | 2
  teo_van                           | :teo             | [:van]                         | 2
  teo_boy_to_blame                  | :teo             | [:boy_to_blame]                | -2
  teo_better_hands_and_boy_to_blame | :teo             | [:better_hands, :boy_to_blame] | -1
  teo_nobodys_fault_and_her_joint   | :teo             | [:nobodys_fault, :her_joint]   | 0
  teo_took_money_and_for_irene      | :teo             | [:took_money, :for_irene]      | 1
  teo_old_washer                    | :teo             | [:old_washer]                  | 0
  teo_pie                           | :teo             | [:pie]                         | 0
  teo_too_busy                      | :teo             | [:too_busy]                    | -1
  pym_boy_to_blame                  | :pym             | [:boy_to_blame]                | 2
  pym_her_joint                     | :pym             | [:her_joint]                   | -1
  pym_oil_dry                       | :pym             | [:oil_dry]                     | 2
  pym_listened                      | :pym             | [:listened]                    | 2
  pym_bought_piano                  | :pym             | [:bought_piano]                | 3
  pym_boy_to_blame_and_her_joint    | :pym             | [:boy_to_blame, :her_joint]    | -2
  pym_took_money                    | :pym             | [:took_money]                  | -1
  pym_took_money_and_for_irene      | :pym             | [:took_money, :for_irene]      | 1
  pym_cheated                       | :pym             | [:cheated]                     | 0
  walt_cheated                      | :walt            | [:cheated]                     | 3
  walt_took_money                   | :walt            | [:took_money]                  | -1
  walt_threat                       | :walt            | [:threat]                      | -3
  walt_for_irene                    | :walt            | [:for_irene]                   | 4
  walt_her_joint                    | :walt            | [:her_joint]                   | 1
  walt_go_tell                      | :walt            | [:go_tell]                     | 1
  walt_paid_debt                    | :walt            | [:paid_debt]                   | 1
  walt_oil_dry                      | :walt            | [:oil_dry]                     | -4
  walt_oil_dry_and_for_irene        | :walt            | [:oil_dry, :for_irene]         | 2
  walt_boy_to_blame                 | :walt            | [:boy_to_blame]                | -1
  rao_scan_clean                    | :rao             | [:scan_clean]                  | 0
  rao_five_months                   | :rao             | [:five_months]                 | -3
  rao_absolved                      | :rao             | [:absolved]                    | 3
  rao_skipped_scan                  | :rao             | [:skipped_scan]                | 1
  rao_no_complaints                 | :rao             | [:no_complaints]               | 0
  rao_loved                         | :rao             | [:loved]                       | 1
  rao_too_busy                      | :rao             | [:too_busy]                    | 2
  rao_new_washer                    | :rao             | [:new_washer]                  | 1
}

// How each of them feels before any letter comes. Above zero, they'll come to the memorial.
pub table first_warmth(neighbor: Neighbor) -> Int {
  :june => 1
  :teo  => -3
  :pym  => -1
  :walt => -2
  :rao  => -1
}

// The passages that a neighbor can respond to. Not all of them are true.

pub table Admission | words: Str {
  old_washer        | "I put the old washer back every time"
  loved             | "I have loved you"
  pie               | "I have loved your pie"
  boat              | "Come out on the boat with me"
  too_busy          | "Get a man from Dayton"
  new_washer        | "I put in a new washer"
  bad_joint         | "You made a bad joint"
  her_joint         | "The joint that let go was mine"
  oil_dry           | "Walt Brandvold let the oil run dry"
  nobodys_fault     | "It was nobody's fault"
  better_hands      | "You have better hands than I ever had"
  van               | "The van is yours"
  boy_to_blame      | "the boy is to blame"
  listened          | "I used to park under your window to hear you play"
  bought_piano      | "I sold my boat to buy that piano"
  cheated           | "I have cheated at cribbage"
  took_money        | "You took the Grange's oil money"
  threat            | "I mean to have you charged"
  for_irene         | "It went to keep Irene at Maple Court"
  go_tell           | "Go and show Teo"
  paid_debt         | "I have paid back what you owed the Grange"
  scan_clean        | "the scan came back clean"
  five_months       | "You cost me five months"
  absolved          | "Nothing you said could have got me into that machine"
  skipped_scan      | "I skipped the scan to sit with June"
  no_complaints     | "No complaints about the service"
}

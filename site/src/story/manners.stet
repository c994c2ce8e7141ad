// What each neighbor says about a letter as a whole, whatever passages it has.
import ./neighbors { Neighbor }

pub table on_opening(reader: Neighbor) -> Str {
  :june => "It came in the middle of breakfast, hon. I let a whole grill of eggs go."
  :teo  => "got your thing. almost didn't open it"
  :pym  => "I am in receipt of your late aunt's letter, and have not corrected it."
  :walt => "THIS IS WALT. I DO NOT KNOW HOW TO GET THE SMALL LETTERS BACK."
  :rao  => "Thank you for sending this. I read it between patients, which was a mistake."
}

pub table on_a_blank_page(reader: Neighbor) -> Str {
  :june => "There's nothing on it. That's her, all right. I'd know that silence anywhere."
  :teo  => "it's blank. so, same as all year"
  :pym  => "The page is blank. In music we should call that a rest, and I hope she is having one."
  :walt => "THERE IS NOTHING ON IT. IS THAT ME OR THE MACHINE."
  :rao  => "It's blank. That is how she filled in all of my forms."
}

pub table on_nothing_new(reader: Neighbor) -> Str {
  :june => "I read it twice, and I can't say it changes anything."
  :teo  => "doesn't really change anything for me"
  :pym  => "I find nothing in it to alter my opinion."
  :walt => "I DO NOT KNOW WHAT TO SAY TO IT SO I WILL NOT."
  :rao  => "It sounds like her. It doesn't change my findings."
}

pub table on_old_news(reader: Neighbor) -> Str {
  :june => "I'd seen that already. It's different with my name at the top."
  :teo  => "already saw that in somebody else's. it's different with my name on it"
  :pym  => "I had read as much in another person's letter. It is quite another thing to be told."
  :walt => "I HAD SEEN THAT ALREADY BUT NOT WITH MY NAME ON TOP."
  :rao  => "I had seen that at second hand. I would rather have it from the patient."
}

pub fn on_breaking_off(reader: Neighbor, last_words: Str) -> Text {
  match reader {
    :june => "And then it stops. “{last_words}” what, Dot?"
    :teo => "it just ends at “{last_words}”?? classic"
    :pym => "It breaks off at “{last_words}”. One waits for it to resolve."
    :walt => "MINE STOPS AT “{last_words}”. IF YOU FIND THE REST PLEASE SEND."
    :rao => "It ends at “{last_words}”. So many things do end like that."
  }
}

// Taking back one letter or visit.
part of progress

// One of the player's own letters or visits.
pub data Errand { reader: Neighbor, document: Document, round: Int }

// This is none for something that a neighbor showed.
pub fn Progress.errand_behind(self, reading: Reading) -> Errand? {
  if reading.brought_by is :neighbor(_) { return none }
  (reader, document) = (reading.reader, reading.document)
  round = match document {
    :letter(letter) => @sent.first_where(it => it.is_of(letter))?.round
    :record(event) => @visits.first_where(it => it.shows(reader, event))?.round
  }

  Errand { reader, document, round: try round }
}

fn Posting.is_of(self, letter: Letter) -> Bool { @to == letter.to and @moment == letter.moment }

fn Visit.shows(self, reader: Neighbor, record: Event) -> Bool {
  @exhibit.reader == reader and @exhibit.record == record
}

// Why an errand can't be taken back. `needed` has the first later letter or visit whose mail would
// change. There always is one, unless the save has been edited by hand.
pub type TakeBackRefusal = gone | doors_open | needed(by: Reading?)

// The mail has lost this errand's batch, and every other message is as it was, on its day.
spec fn lacks_only(errand: Errand, before: Town, after: Town) -> Bool {
  mail = mailbox.messages(before)
  (start, end) = mailbox.batch_of(errand.reader, errand.document, mail) else return false
  mailbox.is_batch(start, end, errand.reader, errand.document, before.readings)
    and mailbox.messages(after) == mail[..start] + mail[end..]
}

// The player has lost no other letter or visit.
spec fn keeps_the_others(errand: Errand, before: Town, after: Town) -> Bool {
  every reading in before.readings {
    is_other = reading.reader != errand.reader or reading.document != errand.document
    if reading.brought_by is :player and is_other { after.readings.has(reading) }
  }
}

// The reader has forgotten it, and a visit has given back its day.
spec fn is_undone(errand: Errand, before: Town, after: Town) -> Bool {
  not has_read(after.readings, errand.reader, errand.document)
    and after.day() == before.day() - if errand.document is :record(_) { 1 } else { 0 }
}

// The town is always worked out from the save, so an errand can go only if the rest of the week
// comes out the same without it. Otherwise someone would be left answering what they had never
// read, or their mail would be rewritten or redated.
pub fn Progress.take_back_refusal(self, errand: Errand) -> TakeBackRefusal? {
  claim if result is none {
    not @is_memorial_held
      and @without(errand) is some(rest)
      and lacks_only(errand, @town(), rest.town())
      and keeps_the_others(errand, @town(), rest.town())
      and is_undone(errand, @town(), rest.town())
  }

  rest = @without(errand) else return :gone
  if @is_memorial_held { return :doors_open }
  (before, after) = (@town(), rest.town())
  (mail, left) = (mailbox.messages(before), mailbox.messages(after))
  (start, end) = mailbox.batch_of(errand.reader, errand.document, mail) else return :gone
  kept = mail[..start] + mail[end..]
  if left != kept { return :needed(mailbox.first_upset(kept, left)) }

  proof only_the_errand_goes(errand, before, after, start, end)
  none
}

proof fn only_the_errand_goes(errand: Errand, before: Town, after: Town, start: Int, end: Int) {
  require mailbox.is_batch(start, end, errand.reader, errand.document, before.readings)
  require after.readings == before.readings[..start] + before.readings[end..]
  claim keeps_the_others(errand, before, after)
  claim is_undone(errand, before, after)

  // The day is the number of visits, and only the first reading of a batch can be one.
  all = before.readings
  prove all[start + 1..end].count(it => it.is_visit()) == 0
  prove after.day()
    == all[..start].count(it => it.is_visit()) + all[end..].count(it => it.is_visit())
  prove before.day()
    == all[..start].count(it => it.is_visit())
      + all[start..end].count(it => it.is_visit())
      + all[end..].count(it => it.is_visit())
}

// Returns what stood in the way, if nothing was taken back.
pub fn Progress.take_back(edit self, errand: Errand) -> TakeBackRefusal? {
  claim result == old @take_back_refusal(errand)
  claim if old @is_memorial_held { result is not none }
  claim if result is none { @round == old @round + 1 }
  claim if result is none {
    lacks_only(errand, old @town(), @town()) and is_undone(errand, old @town(), @town())
  } else {
    identical(self, old self)
  }

  // It never costs the player another letter, visit or explanation.
  claim keeps_the_others(errand, old @town(), @town())
  claim @explained == old @explained and @is_memorial_held == old @is_memorial_held

  if @take_back_refusal(errand) is some(refusal) { return refusal }
  self = @without(errand) else panic("an errand that's gone is refused")
  @round += 1
  none
}

// The save as it would be had this errand never been run, or none if it doesn't have it.
fn Progress.without(self, errand: Errand) -> Progress? {
  match errand.document {
    :letter(letter) => {
      at = try @sent.find_where(it => it.is_of(letter) and it.round == errand.round)
      visits = @visits.map(it => {
        if it.after_postings > at {
          Visit { ..it, after_postings: it.after_postings - 1 }
        } else {
          it
        }
      })

      Progress { ..copy self, sent: @sent[..at] + @sent[at + 1..], visits }
    }
    :record(event) => {
      at = try @visits.find_where(it => it.shows(errand.reader, event) and it.round == errand.round)
      Progress { ..copy self, visits: @visits[..at] + @visits[at + 1..] }
    }
  }
}

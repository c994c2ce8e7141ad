// What a neighbor can be given to read.
import ../story/admissions { Admission }
import ../story/events { Event }
import ../story/invoices
import ../story/neighbors { Neighbor }
import ./letters { Letter }

pub type Document = letter(Letter) | record(Event)

pub fn Document.as_letter(self) -> Letter? {
  if self is :letter(letter) { letter } else { none }
}

// A record is addressed to nobody.
pub fn Document.to(self) -> Neighbor? {
  if self is :letter(letter) { letter.to } else { none }
}

pub fn Document.title(self) -> Text {
  match self {
    :letter(letter) => letter.to.file().file_name
    :record(event) => invoices.name_of(event)
  }
}

// Only letters have passages, so no invoice is a confession.
pub spec fn Document.has_passage(self, admission: Admission) -> Bool {
  self is :letter(letter) and letters.has_passage(letter.text, admission)
}

pub fn Document.says(self, admission: Admission) -> Bool {
  claim result == @has_passage(admission)

  self is :letter(letter) and letters.says(letter.text, admission)
}

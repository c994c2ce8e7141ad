import ./events { Event }
import ./exhibits { Fact }

// What's said in place of words that would make no sense from someone `knowing` a fact. Of several
// that fit, the first is used.
pub data Hindsight { knowing: Fact, words: Text }

pub fn after(knowing: Fact, words: Str) -> Hindsight { Hindsight { knowing, words } }

pub fn after_any_of(records: [Event], words: Str) -> List<Hindsight> {
  records.map(it => after(:record(it), words))
}

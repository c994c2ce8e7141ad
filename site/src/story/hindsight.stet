import ./exhibits { Fact }

// What's said in place of words that would make no sense from someone `knowing` a fact. Of several
// that fit, the first is used.
pub data Hindsight { knowing: Fact, words: Text }

pub fn after(knowing: Fact, words: Str) -> Hindsight { Hindsight { knowing, words } }

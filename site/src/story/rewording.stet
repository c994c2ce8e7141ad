// What a neighbor says in place of their usual words, and when.
import ./exhibits { Exhibit, Fact }

// The usual words would make no sense from someone `knowing` a fact, or would be gone back on by
// `mentioning` one of these records right after them. Only the memorial has mentions.
pub type Reason = knowing(Fact) | mentioning(List<Exhibit>)

// Of several that apply, the first in their list is used, whatever its reason. So its words have to
// suit the later ones too, which awareness.tests and mentions.tests check.
pub data Rewording { reason: Reason, words: Text }

pub fn after(fact: Fact, words: Str) -> Rewording { Rewording { reason: :knowing(fact), words } }

pub fn before_mentioning(exhibits: [Exhibit], words: Str) -> Rewording {
  Rewording { reason: :mentioning(exhibits.list()), words }
}

// A speech or a chair agrees with what it goes on to add about a record.
import ../rules/helpers
import ../rules/memorial
import ../rules/town { Town }
import ./neighbors { Neighbor }
import ./prose { plain }

// Words that hold something back, and the words that would then give it away. An empty text is in
// every mention.
data Reticence { words: Text, broken_by: List<Text> }

const reticences: List<Reticence> = [
  Reticence {
    words: "I'm not going to tell you what it was",
    broken_by: ["furnace", "initials", "oil", "money", "paid it back"],
  },
  Reticence { words: "I can't discuss a patient", broken_by: ["results", "five months", "scan"] },
  Reticence { words: "I shall say no more on", broken_by: [""] },
  Reticence { words: "That's all I've got", broken_by: [""] },
  Reticence { words: "Nothing", broken_by: [""] },
]

// These are how a tribute might hold something back, so that a new one can't go unchecked.
const holding_back: List<Text> = [
  "not going to", "won't", "shan't", "shall not say", "can't discuss", "can't say", "no more",
  "that's all",
]

test "whatever a tribute holds back is listed here" {
  said = prose.responses().filter(it => it.origin is :tribute(_)).map(it => it.words)
  expect reticences.all(it => said.any(words => plain(words).contains(plain(it.words))))

  listed = reticences.map(it => it.words)
  rest = said.map(it => prose.without(it, listed))
  expect rest.filter(words => holding_back.any(it => words.contains(plain(it)))) == []
}

fn collect_pairs(town: Town, edit pairs: Set<(Text, Text)>) {
  for neighbor in Neighbor.all {
    if memorial.words_from(neighbor, town) is [tribute, mention] { pairs.add((tribute, mention)) }
  }
}

test "no mention gives away what its speech or chair has just held back" {
  set_time_limit(120s)
  var pairs = Set<(Text, Text)>(), broken = Set<(Text, Text)>()
  helpers.for_every_short_week((_, town) => collect_pairs(town, edit pairs))
  for seed in 0..10_000 {
    collect_pairs(helpers.play(helpers.any_week(u16(seed))), edit pairs)
  }

  for (tribute, mention) in pairs {
    for it in reticences.filter(it => tribute.replace("\n", " ").contains(it.words)) {
      for sign in it.broken_by {
        if sign.is_empty() or plain(mention).contains(plain(sign)) { broken.add((it.words, sign)) }
      }
    }
  }

  expect broken == Set<(Text, Text)>()
}

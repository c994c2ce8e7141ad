// Who comes to the memorial, and what they say there.
import ../story/exhibits { Exhibit }
import ../story/mentions
import ../story/neighbors { Neighbor }
import ../story/tributes { Tribute }
import ./town { Town, has_both_halves, has_seen }

// The paragraphs of a neighbor's speech, or of what's found on their chair.
pub fn words_from(neighbor: Neighbor, town: Town) -> List<Text> {
  tribute = tribute_from(neighbor, town)
  mentioned = exhibit_mentioned_by(neighbor, town)
  words = town.wording(neighbor, tribute.words(), tribute.rewordings(), mentioned: mentioned)
  exhibit = mentioned else return [words]
  mention = if tribute.is_present {
    mentions.in_speech(exhibit)
  } else {
    mentions.on_chair(exhibit)
  }

  [words, mention else panic("every exhibit that moves someone has its mentions")]
}

// Of the records that moved a neighbor, the one that pulled hardest the way that they went.
fn exhibit_mentioned_by(neighbor: Neighbor, town: Town) -> Exhibit? {
  claim if result is some(it) {
    it.reader == neighbor and it.warmth != 0 and has_both_halves(town.readings, it)
  }

  claim every it: Exhibit {
    if it.reader == neighbor and it.warmth != 0 and has_both_halves(town.readings, it) {
      result is not none
    }
  }

  moving = town.exhibits_moving(neighbor)
  if town.is_coming(neighbor) {
    moving.max_by(it => it.warmth)
  } else {
    moving.min_by(it => it.warmth)
  }
}

pub fn tribute_from(neighbor: Neighbor, town: Town) -> Tribute {
  claim result.from == neighbor
  claim result.is_present == town.is_coming(neighbor)

  // Nobody speaks of a passage that they haven't read.
  claim every admission in result.needs { has_seen(town.readings, neighbor, admission) }

  // Nor do they pass over a fuller tribute, if they've read all that it needs.
  claim every fuller: Tribute {
    if Int(fuller) < Int(result)
        and fuller.from == neighbor
        and fuller.is_present == result.is_present {
      any admission in fuller.needs { not has_seen(town.readings, neighbor, admission) }
    }
  }

  is_coming = town.is_coming(neighbor)
  fitting = Tribute.all.first_where(tribute => {
    tribute.from == neighbor
      and tribute.is_present == is_coming
      and tribute.needs.all(admission => town.knows(neighbor, admission))
  })

  prove every tribute: Tribute { Tribute.all[Int(tribute)] == tribute }
  prove every i, tribute in Tribute.all { Int(tribute) == i }
  fitting else panic("everyone has a tribute that needs nothing")
}

// Who comes to the memorial, and what they say there.
import ../story/neighbors { Neighbor }
import ../story/tributes { Tribute }
import ./town { Town, has_seen }

pub fn tribute_from(neighbor: Neighbor, town: Town) -> Tribute {
  claim result.from == neighbor
  claim result.is_present == town.is_coming(neighbor)

  // Nobody speaks of a passage that they haven't read.
  claim every admission in result.needs { has_seen(town.readings, neighbor, admission) }

  // Nor do they pass over a fuller tribute, if they've read all that it needs.
  claim every fuller: Tribute {
    if Int(fuller) < Int(result)
        and fuller.from == neighbor
        and fuller.is_present == result.is_present {
      any admission in fuller.needs { not has_seen(town.readings, neighbor, admission) }
    }
  }

  is_coming = town.is_coming(neighbor)
  fitting = Tribute.all.first_where(tribute => {
    tribute.from == neighbor
      and tribute.is_present == is_coming
      and tribute.needs.all(admission => town.knows(neighbor, admission))
  })

  prove every tribute: Tribute { Tribute.all[Int(tribute)] == tribute }
  prove every i, tribute in Tribute.all { Int(tribute) == i }
  fitting else panic("everyone has a tribute that needs nothing")
}

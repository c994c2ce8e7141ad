import ./helpers { play, send, send_words }

fn tributes(town: Town) -> List<Tribute> { Neighbor.all.map(it => tribute_from(it, town)) }

test "with no letters, June speaks alone" {
  expect tributes(Town()) == [:june_plain, :teo_away, :pym_away, :walt_away, :rao_away]
}

test "the kindest letters bring the fullest speeches" {
  expect tributes(play(helpers.kindest_letters.map(((to, words)) => send_words(to, words))))
    == [:june_boat, :teo_better_hands, :pym_both_pianos, :walt_paid_debt, :rao_absolved]
}

test "someone who was sent nothing can speak of what they were shown" {
  expect tributes(play([send_words(:pym, "was mine. Do")]))[1..3]
    == [:teo_her_joint, :pym_away_her_joint]
}

test "there's a tribute for everyone, whatever they know" {
  (neighbor, is_present) = (Neighbor.all[each(0..5)], each(true, false))
  last = Tribute.all.last_where(it => it.from == neighbor and it.is_present == is_present)
  expect last?.needs.size == 0
}

test "every tribute that's about a passage can come about" {
  heard = Set.of(helpers.towns_after_two_letters().flat_map(town => tributes(town)))
  expect Tribute.all.filter(it => not it.needs.is_empty() and not heard.has(it)) == []
}

test "a guest mentions what drew them, and an empty chair what kept them away" {
  came = play([send(:pym_4), :visit(:pym_radiator), :visit(:pym_piano_moved)])
  expect came.is_coming(:pym) and exhibit_mentioned_by(:pym, came) == :pym_piano_moved
  stayed = play([send(:pym_2), :visit(:pym_radiator), :visit(:pym_piano_moved)])
  expect not stayed.is_coming(:pym) and exhibit_mentioned_by(:pym, stayed) == :pym_radiator
}

test "a record that moved nobody isn't mentioned" {
  town = play([send(:june_4), :visit(:june_march_faucet), :visit(:june_wedding)])
  expect words_from(:june, town) == [Tribute.june_away_too_busy.words()]
}

test "Mrs. Pym doesn't praise Dot's honesty when her nephew's call brings her after all" {
  town = play([send(:pym_1), send(:teo_2), :visit(:pym_nephew_phones)])
  expect town.is_coming(:pym) and words_from(:pym, town)[0].contains("her own work")
}

import ./answers { Paragraph }
import ./helpers
import ./town { Reading }

fn mail(progress: Progress) -> List<(Reading, List<Paragraph>)> {
  town = progress.town()
  List.filled_by(town.readings.size, i => (town.readings[i], answers.reply(town, i)))
}

test "sending a letter and saving only ever adds to the mail" (picks: [(u8, u16); 5]) {
  var progress = Progress()
  for to in Neighbor.all.sorted_by(it => picks[Int(it)].0) {
    earlier = mail(progress)
    expect progress.send(helpers.any_letter(to, picks[Int(to)].1))
    progress = json.decode<Progress>(json.encode(progress))
    expect mail(progress)[..earlier.size] == earlier
  }
}

test "no second letter takes back or rewrites the mail that the first one brought" {
  choices = Neighbor.all.flat_map(to => helpers.distinct_letters(to))
  for first in choices {
    for second in choices.filter(it => it.to != first.to) {
      var progress = Progress()
      expect progress.send(first)
      earlier = mail(progress)
      expect progress.send(second)
      expect mail(progress)[..earlier.size] == earlier
    }
  }
}

// The mail as the player reads it, and the part of it that came of each letter or visit.
import ../story/neighbors { Neighbor }
import ./answers { Paragraph }
import ./documents { Document }
import ./town { Reading, Town }

// `new_plan` says whether the writer is now coming, if this message changed that.
pub data Message { reading: Reading, reply: List<Paragraph>, new_plan: Bool? }

pub fn messages(town: Town) -> List<Message> {
  claim result.size == town.readings.size
  claim every i, message in result { message.reading == town.readings[i] }

  List.filled_by(town.readings.size, i => Message {
    reading: town.readings[i],
    reply: answers.reply(town, i),
    new_plan: answers.change_of_plan(town, i),
  })
}

// These messages were all under "Latest" together, once the player had given the reader this.
pub spec fn is_batch(
  start: Int,
  end: Int,
  reader: Neighbor,
  document: Document,
  readings: [Reading],
) -> Bool {
  0 <= start < end <= readings.size
    and readings[start].brought_by is :player
    and readings[start].reader == reader
    and readings[start].document == document
    and (every i in start + 1..end { readings[i].brought_by is :neighbor(_) })
    and (end == readings.size or readings[end].brought_by is :player)
}

// Where the mail has the reply to the player's own letter or visit, and the messages that it
// stirred up. They run from the first position to just before the second.
pub fn batch_of(reader: Neighbor, document: Document, mail: [Message]) -> (Int, Int)? {
  claim if result is some((start, end)) {
    is_batch(start, end, reader, document, mail.map(it => it.reading))
  }

  start = try mail.find_where(it => {
    it.reading.brought_by is :player
      and it.reading.reader == reader
      and it.reading.document == document
  })

  later = mail[start + 1..]
  (start, start + 1 + (later.find_where(it => it.reading.brought_by is :player) else later.size))
}

// Where the messages under "Latest" begin. They run from there to the end of the mail.
pub fn start_of_latest_batch(readings: [Reading]) -> Size {
  claim if (any it in readings { it.brought_by is :player }) {
    is_batch(result, readings.size, readings[result].reader, readings[result].document, readings)
  } else {
    result == 0
  }

  readings.find_last_where(it => it.brought_by is :player) else 0
}

// The first letter or visit among these messages whose batch isn't the same in the other mail.
pub fn first_upset(kept: [Message], other: [Message]) -> Reading? {
  kept
    .map(it => it.reading)
    .first_where(it => it.brought_by is :player and batch(it, kept) != batch(it, other))
}

fn batch(reading: Reading, mail: [Message]) -> List<Message> {
  (start, end) = batch_of(reading.reader, reading.document, mail) else return []
  mail[start..end]
}

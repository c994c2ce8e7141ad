// Asks before one letter or visit is taken back, and says why when it can't be.
import widgets/dialog
import widgets/toasts
import ../rules/dates
import ../rules/documents { Document }
import ../rules/progress { Errand, TakeBackRefusal }
import ../state/game
import ../story/neighbors { Neighbor }

// This belongs to no view, since another tab can take the message away while the question is open.
pub action ask_to_take_back(errand: Errand) {
  skip if running

  question = "Take back {name_of(errand.reader, errand.document)}?"
  if await dialog.confirm(
    question,
    detail: consequences(errand),
    accept: "Take it back",
    decline: "Keep it",
  ) {
    if game.take_back(errand) is some(refusal) {
      toasts.show("Nothing was taken back. {explain(refusal, errand)}", duration: 10s)
    }
  }
}

fn name_of(reader: Neighbor, document: Document) -> Text {
  match document {
    :letter(_) => "the letter to {reader.short_name}"
    :record(_) => "the visit to {reader.short_name} with {document.title()}"
  }
}

fn consequences(errand: Errand) -> Text {
  forgetting = "The reply will leave Mail, with any messages that it stirred up, and their writers "
    + "will forget what they read there."
  match errand.document {
    :letter(letter) =>
      "You sent {errand.document.title()} as it stood on {dates.long(letter.date())}. "
        + "{forgetting} You can then send any version."
    :record(_) => "{forgetting} You'll get the day back, and can make the visit again."
  }
}

pub fn explain(refusal: TakeBackRefusal, errand: Errand) -> Text {
  match refusal {
    :gone => "You had already taken it back in another tab."
    :doors_open => "The doors are open, so it's too late. You can choose again after the memorial."
    :needed(none) => "The rest of the week depends on it."
    :needed(some(later)) => {
      name = name_of(later.reader, later.document)
      match errand.document {
        :letter(_) => "Take back {name} first. What came of it depends on this letter."
        :record(_) =>
          "Take back {name} first. While it has a later date, this day can't be given back."
      }
    }
  }
}

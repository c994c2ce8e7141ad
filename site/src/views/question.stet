// Asks what changed her mind at the sitting that's open, and takes the player's answers.
import icons { Icon }
import ../rules/dates
import ../rules/progress { Verdict }
import ../state/books
import ../state/desk
import ../state/game
import ../state/winding
import ../story/events { Event }
import ../story/insights
import ../story/invoices
import ./visiting { Visiting }

pub view Question() {
  sitting = winding.sitting
  insight = insights.into(sitting) else return

  if game.progress.is_unexplained(sitting) {
    <aside class="question">
      <p><b>"What changed her mind?"</b> " It happened on this day, or in the week before."</p>
      <button on.click={investigate()}><Icon name={icons.search}/>"Check the dates"</button>
    </aside>
  } else {
    <aside class="insight">
      <div role="status">
        <p class="eyebrow">
          "{dates.short(sitting.cause.date())} · {invoices.label(sitting.cause)}"
        </p>
        <p>{insight}</p>
      </div>
      for exhibit in game.found_visits {
        if exhibit.record == sitting.cause and exhibit.reader == sitting.file.recipient {
          <Visiting exhibit={exhibit}/>
        }
      }
    </aside>
  }
}

fn investigate() {
  winding.stop()
  books.open_calendar(winding.sitting.date())
}

// Goes under a calendar entry or an invoice, for as long as there's a question to answer.
pub view Guess(event: Event) {
  if game.progress.is_unexplained(winding.sitting) {
    <Attempt key={(winding.sitting, event)} cause={event}/>
  }
}

view Attempt(cause: Event) {
  var verdict: Verdict? = none

  fn suggest() {
    winding.stop()
    @verdict = game.guess(winding.sitting, cause)
    if @verdict == :right { desk.open(:drafts) }
  }

  <div class="guess">
    <button class="small" on.click={suggest()}>
      <Icon name={icons.paperclip}/>
      "This explains {winding.file.file_name}, {dates.short(winding.sitting.date())}"
    </button>
    if @verdict is some(verdict) { <p role="status">{describe(verdict)}</p> }
  </div>
}

table describe(verdict: Verdict) -> Str {
  :right     => "That's it."
  :too_late  => "It can't. This hadn't happened yet."
  :too_early => "Too long before. Dot never stewed for more than a week."
  :unrelated => "The date fits, but the story doesn't. Read what she changed."
}

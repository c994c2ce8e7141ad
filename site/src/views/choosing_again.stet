// Offers a new week once the memorial has been held, and asks before the old one is wiped.
import widgets/dialog
import widgets/toasts
import ../rules/dates
import ../state/desk
import ../state/game
import ../state/winding
import ../story/events

pub view ChooseAgain() {
  <button on.click={ask_to_choose_again()}>"Choose again…"</button>
}

action ask_to_choose_again() {
  skip if running

  week = game.progress.week
  question = "Take back every letter and visit?"
  detail =
    "It will be {dates.weekday(events.first_day)} again, and the neighbors will forget them. "
      + "You'll keep what you've worked out."
  if await dialog.confirm(question, detail: detail, accept: "Take them back") {
    if game.choose_again(week) {
      winding.choose(:june)
      desk.leave_memorial()
    } else {
      toasts.show(
        "Nothing was taken back. You had already chosen again in another tab.",
        duration: 10s,
      )
    }
  }
}

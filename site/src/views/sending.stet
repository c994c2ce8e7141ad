import icons { Icon }
import widgets/dialog
import widgets/toasts
import ../rules/dates
import ../rules/ink
import ../rules/letters { Letter }
import ../state/desk
import ../state/game
import ../state/winding
import ../story/neighbors { Neighbor }
import ./paper { Paper }

pub view Sending(to: Neighbor) {
  // This is both what's previewed and what's sent, whatever happens to the draft meanwhile.
  var chosen: Letter? = none

  fn preview() {
    winding.stop()
    @chosen = Letter.of(to, winding.moment)
  }

  fn send() {
    letter = @chosen.take() else return
    if game.send(letter) {
      desk.open(:mail)
    } else {
      toasts.show("That wasn't sent, because of something you did in another tab.")
    }
  }

  if game.town.letter_to(to) is some(sent) {
    <button on.click={winding.wind_to(sent.moment)}>
      <Icon name={icons.check}/>"Show the version you sent"
    </button>
  } else if game.progress.can_send(to) {
    <button class="primary" on.click={preview()}>
      <Icon name={icons.send}/>"Send this version…"
    </button>
  }
  if @chosen is some(letter) {
    <Preview letter={letter} on.send={send()} on.close={@chosen = none}/>
  }
}

view Preview(letter: Letter, on.send, on.close) {
  <dialog.Dialog class="preview envelope" aria-label="Send this version" on.close={on.close()}>
    <div>
      <p class="eyebrow">"As it stood on {dates.long(letter.date())}"</p>
      <h2>"To {letter.to.full_name}, who {letter.to.role}"</h2>
    </div>
    <div class="page">
      if letter.text.is_empty() { <p class="muted">"This version is a blank page."</p> }
      <Paper runs={ink.printed_runs(letter.text)}/>
    </div>
    <p>
      "{letter.to.short_name} gets one letter, exactly as it's shown here, and may show it to others."
    </p>
    <footer>
      <button on.click={on.close()}>"Keep looking"</button>
      <button class="primary" on.click={on.send()}>"Send it"</button>
    </footer>
  </dialog.Dialog>
}

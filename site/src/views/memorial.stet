// The memorial, which goes round the five chairs one at a time.
import widgets/dialog
import widgets/toasts
import ../rules/dates
import ../rules/memorial
import ../state/desk
import ../state/game
import ../state/winding
import ../story/events
import ../story/neighbors { Neighbor }
import ../story/tributes
import ./choosing_again { ChooseAgain }
import ./hall { Hall }

live coming = Neighbor.all.filter(neighbor => game.town.is_coming(neighbor))

pub view Memorial() {
  if game.progress.is_memorial_held { <Tributes/> } else { <Invitation/> }
}

view Invitation() {
  live sent = Neighbor.all.count(neighbor => game.town.letter_to(neighbor) is not none)

  action begin() {
    skip if running

    week = game.progress.week
    detail = "You can't send any more letters afterward, or make any more visits."
    if @sent == Neighbor.all.size
        or await dialog.confirm("Leave the rest unsent?", detail: detail, accept: "Begin") {
      if not game.hold_memorial(week) {
        toasts.show(
          "The doors weren't opened. You have chosen again in another tab since then.",
          duration: 10s,
        )
      }
    }
  }

  <Hall guests={[]} turn={none}/>
  <div class="caption">
    <p class="eyebrow">"{dates.long(events.memorial_day)} · Grange Hall"</p>
    <h3>"In memory of Dorothy Havlik, plumber"</h3>
    <p class="words">
      "You have saved five chairs. So far you've sent {@sent.with_noun("letter", "letters")}, and {@coming.size.with_noun("person is", "people are")} coming."
    </p>
    if game.visits_left > 0 {
      <p class="skipping">
        "Opening the doors skips to {dates.weekday(events.memorial_day)}. You still have time for "
        "{game.visits_left.with_noun("visit", "visits")}."
      </p>
    }
  </div>
  <footer>
    <button on.click={desk.leave_memorial()}>"Not yet"</button>
    <button class="primary" on.click={begin()}>"Open the doors"</button>
  </footer>
}

view Tributes() {
  var step = 0
  live turn: Neighbor? = Neighbor.all.get(@step)

  // Next takes the focus as the doors open, but not when Back brings it into view again.
  var has_gone_back = false

  fn go_back() {
    if @step == 0 { return }
    @step -= 1
    @has_gone_back = true
  }

  <Hall guests={@coming} turn={@turn}/>
  <div class="caption" aria-live="polite">
    if @turn is some(neighbor) { <Turn neighbor={neighbor}/> } else { <Afterward/> }
  </div>
  <footer>
    // A button that's really disabled can't keep the focus.
    <button aria-disabled={@step == 0} on.click={go_back()}>"Back"</button>
    if @turn is none {
      <ChooseAgain/>
      <button class="primary" autofocus on.click={read_last_file()}>"There's one more file"</button>
    } else {
      <button class="primary" autofocus={not @has_gone_back} on.click={@step += 1}>"Next"</button>
    }
  </footer>
}

view Turn(neighbor: Neighbor) {
  tribute = memorial.tribute_from(neighbor, game.town)
  paragraphs = memorial.words_from(neighbor, game.town)

  if tribute.is_present {
    <h3>"{neighbor.full_name} stands up"</h3>
    for words in paragraphs { <p class="words">"“{words}”"</p> }
  } else {
    <h3>"{neighbor.short_name}'s chair is empty"</h3>
    for words in paragraphs { <p class="words"><i>{words}</i></p> }
  }
}

view Afterward() {
  <h3>"{@coming.size} of the 5 came"</h3>
  <p class="words">{tributes.afterward(@coming.size)}</p>
}

fn read_last_file() {
  desk.close_all()
  winding.watch(:kiddo)
}

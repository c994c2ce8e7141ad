// Dot's word processor, in which a draft can be wound but never changed.
import icons { Icon }
import widgets/tabs
import ../rules/dates
import ../rules/ink
import ../state/game
import ../state/winding
import ./choosing_again { ChooseAgain }
import ./paper { Paper }
import ./question { Question }
import ./sending { Sending }
import ./timeline { Timeline, Transport }

pub view Editor() {
  <tabs.Tabs
    id="files"
    class="files"
    aria-label="Files"
    items={winding.files}
    selected={winding.file}
    on.select={winding.choose(value)}
  >
    view label(file) {
      {file.file_name}
      if file.recipient is some(to) and game.town.letter_to(to) is not none {
        <Icon name={icons.check}/>
      }
    }
  </tabs.Tabs>
  <tabs.Panel id="files" class="editor">
    <div class="reading"><Sheet/><Question/></div>
    <footer>
      <Timeline/>
      <div class="buttons">
        <Transport/>
        if winding.file.recipient is some(to) { <Sending to={to}/> } else { <ChooseAgain/> }
      </div>
    </footer>
  </tabs.Panel>
}

view Sheet() {
  live runs = ink.runs(winding.draft.history.version_at(winding.moment))

  task follow_caret {
    restart on @runs

    Window.scroll_into_view("caret")
  }

  <div class="heading">
    <p class="stamp eyebrow">"{dates.long(winding.sitting.date())} · {winding.sitting.clock}"</p>
    <p class="key"><ins>"just typed"</ins><del>"just erased"</del><mark>"will be noticed"</mark></p>
  </div>
  <div class="sheet"><Paper runs={@runs}/></div>
}

// Offers a visit that the player has found, or says why it can't be made.
import icons { Icon }
import widgets/dialog
import widgets/toasts
import ../rules/dates
import ../rules/town { VisitRefusal }
import ../state/desk
import ../state/game
import ../state/winding
import ../story/events
import ../story/exhibits { Exhibit }
import ../story/invoices
import ./record { Record }

pub view Visiting(exhibit: Exhibit, on.visit) {
  var is_previewing = false
  live refusal = game.progress.visit_refusal(exhibit)

  fn preview() {
    winding.stop()
    @is_previewing = true
  }

  fn go() {
    @is_previewing = false
    if game.visit(exhibit) {
      on.visit()
      desk.open(:mail)
    } else {
      toasts.show("That visit wasn't made, because of something you did in another tab.")
    }
  }

  <div class="visit">
    <button class="small" disabled={@refusal is not none} on.click={preview()}>
      <Icon name={icons.footprints}/>
      "Visit {exhibit.reader.short_name} with {invoices.name_of(exhibit.record)}…"
    </button>
    if @refusal is some(refusal) {
      <small class="visit-refusal">{explain(refusal, exhibit)}</small>
    }
  </div>
  if @is_previewing {
    <Preview exhibit={exhibit} refusal={@refusal} on.go={go()} on.close={@is_previewing = false}/>
  }
}

fn explain(refusal: VisitRefusal, exhibit: Exhibit) -> Text {
  match refusal {
    :already_seen => "{exhibit.reader.short_name} has already seen it."
    :too_late => "It's {dates.weekday(events.memorial_day)}, and too late for visits."
    :no_letter => "Send {exhibit.reader.short_name} a letter first."
  }
}

// Another tab can rule the visit out while this is open.
view Preview(exhibit: Exhibit, refusal: VisitRefusal?, on.go, on.close) {
  <dialog.Dialog class="preview doorstep" aria-label="Make a visit" on.close={on.close()}>
    <h2>"Show this to {exhibit.reader.short_name}?"</h2>
    <Record of={exhibit.record}/>
    <p class="cost">
      if refusal is some(it) {
        {explain(it, exhibit)}
      } else {
        "It will take the rest of {dates.weekday(game.today)}, and leave you "
        "{(game.visits_left - 1).with_noun("more visit", "more visits")}."
      }
    </p>
    <footer>
      <button on.click={on.close()}>"Not today"</button>
      <button class="primary" on.click={on.go()}>"Make the visit"</button>
    </footer>
  </dialog.Dialog>
}

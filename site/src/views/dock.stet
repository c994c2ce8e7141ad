import icons { Icon }
import ../state/books
import ../state/desk { App }

pub view Dock() {
  <nav aria-label="Programs">
    for app in App.all {
      <button
        class="plain"
        class.running={desk.open_apps.has(app)}
        aria-label="Open {app.title}"
        on.click={open(app)}
      >
        <span class="tile tile-{app.name}"><Icon name={icon_for(app)}/></span>
        {app.title}
      </button>
    }
  </nav>
}

fn open(app: App) {
  if app == :calendar { books.open_calendar(books.day) } else { desk.open(app) }
}

fn icon_for(app: App) -> icons.Drawing {
  match app {
    :drafts => icons.file_pen_line
    :calendar => icons.calendar_days
    :invoices => icons.receipt_text
    :mail => icons.mail
    :neighbors => icons.users
    :memorial => icons.flower_2
    :note => icons.sticky_note
  }
}

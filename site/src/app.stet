import icons { Icon }
import widgets/dialog
import widgets/toasts
import widgets/tooltips
import ./rules/dates
import ./state/desk { App }
import ./state/game
import ./story/insights
import ./views/calendar { Calendar }
import ./views/dock { Dock }
import ./views/editor { Editor }
import ./views/invoice_book { InvoiceBook }
import ./views/mail { Mail }
import ./views/memorial { Memorial }
import ./views/neighbors { Neighbors }
import ./views/note { Note }
import ./views/wallpaper { Wallpaper }
import ./views/window { AppWindow }

claim before game.choose_again(_) { dialog.confirm returned true }
claim before game.take_back(_) { dialog.confirm returned true }

task tell_of_unreadable_save {
  run while game.is_lost

  toasts.show(
    "Your saved game couldn't be read, so this is a new one.",
    kind: :warning,
    duration: 0s,
  )
}

view Page() {
  <div class="computer light">
    <Wallpaper/>
    <MenuBar/>
    <Dock/>
    <main>
      // The windows keep their order in the page, since moving one would lose a click on it.
      for app in App.all {
        if desk.open_apps.has(app) { <AppWindow app={app}><Program app={app}/></AppWindow> }
      }
    </main>
    <dialog.ConfirmDialog/>
    <toasts.ToastList/>
    <tooltips.Tooltips/>
  </div>
}

view MenuBar() {
  <header>
    <h1><Icon name={icons.wrench}/>"The Plumber's Unsent Drafts"</h1>
    <p class="explained">
      "{game.progress.explained_count()} of {insights.turning_points.size} changes of mind explained"
    </p>
    <p class="today">"{dates.long(game.today)}, {game.today.year}"</p>
    <p class="visits-left">"{game.visits_left.with_noun("visit", "visits")} left"</p>
  </header>
}

view Program(app: App) {
  match app {
    :drafts => <Editor/>
    :calendar => <Calendar/>
    :invoices => <InvoiceBook/>
    :mail => <Mail/>
    :neighbors => <Neighbors/>
    :memorial => <Memorial/>
    :note => <Note/>
  }
}

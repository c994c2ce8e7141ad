// Which windows are open on Dot's desktop, and where.

pub table App | title: Str {
  drafts      | "Drafts"
  calendar    | "Calendar"
  invoices    | "Invoices"
  mail        | "Mail"
  neighbors   | "Neighbors"
  memorial    | "Memorial"
  note        | "Read Me"
}

// From the back to the front.
pub var open_apps: List<App> = [:drafts, :note]

// How far each window has been dragged from its usual place, in pixels.
var offsets = Map<App, (F64, F64)>()

// The windows that have been sent to the other side of the desk.
pub var moved_across = Set<App>()

pub fn offset_of(app: App) -> (F64, F64) { @offsets.get(app) else (0.0, 0.0) }

// The memorial has the screen to itself, or else is out of sight.
pub fn is_set_aside(app: App) -> Bool { (app == :memorial) != (@open_apps.last() == :memorial) }

pub fn move(app: App, x: F64, y: F64) { @offsets[app] = (x, y) }

pub fn move_across(app: App) {
  move(app, 0.0, 0.0)
  if @moved_across.has(app) { _ = @moved_across.swap_remove(app) } else { @moved_across.add(app) }
}

pub fn close(app: App) { @open_apps.retain(other => other != app) }

pub fn close_all() { @open_apps.clear() }

pub fn raise(app: App) {
  if @open_apps.last() == app { return }
  close(app)
  @open_apps.push(app)
}

pub fn open(app: App) {
  raise(app)
  Window.focus("window-{app.name}")
}

pub fn leave_memorial() {
  close(:memorial)
  open(:drafts)
}

// A window that was dragged aside could be left out of reach on a smaller screen.
task tidy_after_resize {
  loop {
    await Window.wait_for(["resize"])
    @offsets.clear()
  }
}

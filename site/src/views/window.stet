import icons { Icon }
import ../state/desk { App }

// The pointer can't pull a title bar closer than this to an edge, so it can always be grabbed
// again.
const margin = 56.0

pub view AppWindow(app: App, children: view()) {
  // While the window is being dragged, this is the pointer's position less the window's offset.
  var grip: (F64, F64)? = none
  live offset = desk.offset_of(app)

  fn drag(event: PointerEvent) {
    (x, y) = @grip else return
    (width, height) = Window.size()
    desk.move(app, within(event.client_x, width) - x, within(event.client_y, height) - y)
  }

  <section
    id="window-{app.name}"
    class="window window-{app.name}"
    class.front={desk.open_apps.last() == app}
    class.across={desk.moved_across.has(app)}
    class.aside={desk.is_set_aside(app)}
    aria-label="{app.title} window"
    tabindex="-1"
    style.z-index="{desk.open_apps.find(app) else 0}"
    style.translate="{@offset.0}px {@offset.1}px"
    on.pointerdown={desk.raise(app)}
    on.focusin={desk.raise(app)}
  >
    <header>
      <h2
        on.pointerdown={
          if event.button == 0 {
            @grip = (event.client_x - @offset.0, event.client_y - @offset.1)
          }
        }
        on.pointermove={drag(event)}
        on.pointerup={@grip = none}
        on.pointercancel={@grip = none}
      >
        {app.title}
      </h2>
      if app != :memorial {
        <button
          class="plain control mover"
          aria-label="Move {app.title} across"
          data-tip="Move across"
          on.click={desk.move_across(app)}
        >
          <Icon name={icons.arrow_left_right}/>
        </button>
      }
      <button class="plain control" aria-label="Close {app.title}" on.click={desk.close(app)}>
        <Icon name={icons.x}/>
      </button>
    </header>
    <div class="contents">children()</div>
  </section>
}

fn within(position: F64, size: Int) -> F64 { max(margin, min(position, F64(size) - margin)) }

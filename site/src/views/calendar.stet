import icons { Icon }
import ../rules/agenda { Day }
import ../rules/dates
import ../state/books
import ../state/winding
import ../story/events { Event }
import ../story/invoices
import ../story/remarks
import ./question { Guess }

const weekdays = ["Sun", "Mon", "Tue", "Wed", "Thu", "Fri", "Sat"]

pub view Calendar() {
  live days = agenda.month_around(books.day, winding.files)
  live month = books.day.month

  <header>
    <button class="icon" aria-label="Previous month" disabled={@month == 1} on.click={turn(-1)}>
      <Icon name={icons.chevron_left}/>
    </button>
    <h3 class="month">{dates.month_and_year(books.day)}</h3>
    <button
      class="icon"
      aria-label="Next month"
      disabled={@month == events.first_day.month}
      on.click={turn(1)}
    >
      <Icon name={icons.chevron_right}/>
    </button>
  </header>
  <div class="month-grid">
    for name in weekdays { <span class="eyebrow">{name}</span> }
    for day in @days { <Square day={day}/> }
  </div>
  <div class="agenda" key={@month}>
    for day in @days {
      if not day.is_empty() { <Entries day={day}/> }
    }
  </div>
}

fn turn(months: Int) {
  books.turn_to(books.day.with_day(1).plus_months(months) else return)
}

view Square(day: Day) {
  <button
    class="plain square"
    class.ringed={day.date == winding.sitting.date()}
    style.grid-column="{day.date.weekday() % 7 + 1}"
    aria-label="{dates.long(day.date)}"
    disabled={day.is_empty()}
    on.click={books.turn_to(day.date)}
  >
    "{day.date.day}"
    for event in day.events { <EventIcon event={event}/> }
    if not day.sittings.is_empty() { <Icon name={icons.pen_line} class="wrote"/> }
  </button>
}

view EventIcon(event: Event) {
  <Icon
    name={if invoices.for_event(event) is none { icons.pin } else { icons.wrench }}
    class="happened"
  />
}

view Entries(day: Day) {
  <div id="day-{day.date.day}" class="day" class.chosen={day.date == books.day}>
    <p class="eyebrow">{dates.long(day.date)}</p>
    for event in day.events { <Entry event={event}/> }
    for sitting in day.sittings {
      <div class="entry">
        <Icon name={icons.pen_line} class="wrote"/>
        <button class="link" on.click={winding.show(sitting)}>
          "Edited {sitting.file.file_name}, {sitting.clock}"
        </button>
      </div>
    }
  </div>
}

view Entry(event: Event) {
  <div class="entry">
    <EventIcon event={event}/>
    <b>{invoices.label(event)}</b>
    if invoices.for_event(event) is some(invoice) {
      <button class="link" on.click={books.open_invoice(invoice)}>
        "Read invoice {invoice.number()}"
      </button>
    } else {
      <p>{remarks.about(event)}</p>
      <Guess event={event}/>
    }
  </div>
}

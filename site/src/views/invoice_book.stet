import fields
import icons { Icon }
import locale
import time { Date }
import extra/data_table
import ../rules/dates
import ../state/books
import ../story/invoices { Invoice, Usd }
import ../story/remarks
import ./question { Guess }

// `details` is searched but not shown. It has the date as the drafts and the calendar write it.
data Row { invoice: Invoice, date: Date, job: Text, details: Text, total: Usd }
pub Row is fields.Fields

fn row_for(invoice: Invoice) -> Row {
  event = invoice.event
  Row {
    invoice,
    date: event.date(),
    job: invoices.label(event),
    details: "{invoice.number()} {dates.long(event.date())} {remarks.about(event)}",
    total: invoice.total(),
  }
}

fn dollars(amount: Usd) -> Text { locale.money(amount, "USD") }

pub view InvoiceBook() {
  live rows = Invoice.all.map(invoice => row_for(invoice))
  live columns = [
    data_table.column("date", "Date"),
    data_table.column("job", "Job", cell_class: "wrap", also_shows: ["details"]),
    data_table.column("total", "Total"),
  ]
  live table = data_table.table(@rows, row => row.invoice.name, @columns, default_sort: "date")

  if books.invoice is some(invoice) {
    <div class="bar">
      <button on.click={books.list_invoices()}>
        <Icon name={icons.chevron_left}/>"All invoices"
      </button>
      <button on.click={books.open_calendar(invoice.event.date())}>
        <Icon name={icons.calendar_days}/>"See that day"
      </button>
    </div>
    <Sheet invoice={invoice}/>
    <div class="bar"><Guess event={invoice.event}/></div>
  } else {
    <div class="bar"><data_table.Search table={@table}/></div>
    <data_table.Table table={@table} label="Invoices" cards={false} class="book">
      view cell(row, field) {
        match field {
          "date" => "{dates.short(row.date)}"
          "total" => "{dollars(row.total)}"
          else => <button
            class="link"
            aria-label="Invoice {row.invoice.number()}, {row.invoice.customer}"
            on.click={books.open_invoice(row.invoice)}
          >
            {row.job}
          </button>
        }
      }
    </data_table.Table>
  }
}

pub view Sheet(invoice: Invoice) {
  date = invoice.event.date()

  <article class="invoice">
    <header>
      <h3>"D. Havlik, Plumbing & Heating"</h3>
      <p>"Pell's Ferry, Ohio · “It's probably the washer.”"</p>
    </header>
    <dl>
      <dt>"No."</dt><dd>"{invoice.number()}"</dd>
      <dt>"Date"</dt><dd>"{dates.long(date)}, {date.year}"</dd>
      <dt>"For"</dt><dd>{invoice.customer}</dd>
      <dt>"Job"</dt><dd>{invoice.event.title}</dd>
    </dl>
    <p class="remarks">{remarks.about(invoice.event)}</p>
    <footer>
      <p class="rubber-stamp">{invoice.stamp}</p>
      <dl class="sums">
        <dt>"Labor, {invoice.hours} hr"</dt><dd>{dollars(invoice.labor())}</dd>
        <dt>"Parts"</dt><dd>{dollars(invoice.parts)}</dd>
        <dt>"Total"</dt><dd><b>{dollars(invoice.total())}</b></dd>
      </dl>
    </footer>
  </article>
}

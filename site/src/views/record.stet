// A whole invoice or calendar entry, taken out of its book.
import ../rules/dates
import ../story/events { Event }
import ../story/invoices
import ../story/remarks
import ./invoice_book { Sheet }

pub view Record(of: Event) {
  <div class="record">
    if invoices.for_event(of) is some(invoice) {
      <Sheet invoice={invoice}/>
    } else {
      <article>
        <time>"{dates.long(of.date())}, {events.year}"</time>
        <b>{of.title}</b>
        <p>{remarks.about(of)}</p>
      </article>
    }
  </div>
}

// The replies, with one message for each time that someone reads a letter or a record.
import icons { Icon }
import ../rules/dates
import ../rules/ink
import ../rules/mailbox { Message }
import ../rules/town { Reading }
import ../state/game
import ../story/events
import ../story/invoices
import ./paper { Paper }
import ./portraits { Portrait }
import ./record { Record }
import ./taking_back

pub view Mail() {
  live readings = game.town.readings
  live first_new = mailbox.start_of_latest_batch(@readings)

  task show_news {
    restart on @first_new

    Window.scroll_to("message-{@first_new}")
  }

  if @readings.is_empty() {
    <div class="no-mail">
      <Icon name={icons.mailbox}/>
      <p>"No mail yet. Send a version of one of her drafts, and the reply will come here."</p>
    </div>
  } else {
    <div class="news">
      <span class="eyebrow">"Latest"</span>
      for i in @first_new..@readings.size {
        <button class="small" on.click={Window.scroll_to("message-{i}")}>
          {headline(@readings[i], @readings[@first_new..])}
        </button>
      }
    </div>
    <div class="thread">
      for i, message in mailbox.messages(game.town)
          key (message.reading.reader, message.reading.document) {
        <Card position={i} message={message}/>
      }
    </div>
  }
}

// Someone who has written more than once is told apart by what they were writing about.
fn headline(reading: Reading, news: [Reading]) -> Text {
  name = reading.reader.short_name
  if news.count(it => it.reader == reading.reader) == 1 { return name }
  "{name}, on {reading.document.title()}"
}

// The reason that something can't be taken back changes as the week goes on, so it goes under the
// message, which never does.
view Card(position: Int, message: Message) {
  live errand = game.progress.errand_behind(message.reading)
  live refusal = game.progress.take_back_refusal(try @errand)

  <div class="entry">
    <article id="message-{position}" class="message">
      <Reply message={message}/>
      if @errand is some(errand) {
        <button
          class="small take-back"
          disabled={@refusal is not none}
          aria-describedby={if @refusal is none { none } else { refusal_id(position) }}
          on.click={taking_back.ask_to_take_back(errand)}
        >
          <Icon name={icons.undo_2}/>"Take this back…"
        </button>
      }
    </article>
    if @errand is some(errand) and @refusal is some(refusal) {
      <p id={refusal_id(position)} class="take-back-refusal">
        {taking_back.explain(refusal, errand)}
      </p>
    }
  </div>
}

fn refusal_id(position: Int) -> HtmlName { "take-back-refusal-{position}" }

view Reply(message: Message) {
  reading = message.reading

  <header>
    <Portrait of={reading.reader}/>
    <div class="about">
      <h3>{reading.reader.full_name}</h3>
      <time>{dates.long(events.date_of(reading.day))}</time>
      <p class="eyebrow">{subject(reading)}</p>
    </div>
  </header>
  for i, paragraph in message.reply key i {
    for admission in paragraph.quotes { <blockquote><mark>{admission.words}</mark></blockquote> }
    <p>{paragraph.words}</p>
  }
  if message.new_plan is some(is_coming) {
    <strong class="plan" class.yes={is_coming}>
      "{reading.reader.short_name} is {if is_coming { "coming" } else { "no longer coming" }} to the memorial."
    </strong>
  }
  <details>
    match reading.document {
      :letter(letter) => {
        <summary>"The letter that {reading.reader.short_name} read"</summary>
        <Paper runs={ink.printed_runs(letter.text)}/>
      }
      :record(event) => {
        <summary>"The {invoices.kind_of(event)} that {reading.reader.short_name} saw"</summary>
        <Record of={event}/>
      }
    }
  </details>
}

fn subject(reading: Reading) -> Text {
  match (reading.document, reading.brought_by) {
    (:letter(_), :player) => "Re: Dot's letter"
    (:letter(letter), :neighbor(habit)) =>
      "{letter.to.short_name}'s letter, shown by {habit.from.short_name}"
    (:record(_), :player) => "Re: {reading.document.title()}"
    (:record(_), :neighbor(habit)) =>
      "Re: {reading.document.title()}, shown by {habit.from.short_name}"
  }
}

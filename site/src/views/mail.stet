// The replies, with one message for each time that someone reads a letter.
import icons { Icon }
import ../rules/answers { Paragraph }
import ../rules/ink
import ../rules/town { Reading }
import ../state/game
import ./paper { Paper }
import ./portraits { Portrait }

pub view Mail() {
  live readings = game.town.readings

  // The news begins with the reply to the latest letter, and goes on with whoever was shown it.
  live first_new = @readings.find_last_where(reading => reading.shown is none) else 0

  task show_news {
    restart on @first_new

    Window.scroll_to("message-{@first_new}")
  }

  if @readings.is_empty() {
    <div class="no-mail">
      <Icon name={icons.mailbox}/>
      <p>"No mail yet. Send a version of one of her drafts, and the reply will come here."</p>
    </div>
  } else {
    <div class="news">
      <span class="eyebrow">"Latest"</span>
      for i in @first_new..@readings.size {
        <button class="small" on.click={Window.scroll_to("message-{i}")}>
          {@readings[i].reader.short_name}
        </button>
      }
    </div>
    <div class="thread">
      for i, reading in @readings key i {
        <article id="message-{i}" class="message">
          <Message reading={reading} reply={answers.reply(game.town, i)}/>
        </article>
      }
    </div>
  }
}

view Message(reading: Reading, reply: [Paragraph]) {
  <header>
    <Portrait of={reading.reader}/>
    <div>
      <h3>{reading.reader.full_name}</h3>
      <p class="eyebrow">{subject(reading)}</p>
    </div>
  </header>
  for i, paragraph in reply key i {
    for admission in paragraph.quotes { <blockquote><mark>{admission.words}</mark></blockquote> }
    <p>{paragraph.words}</p>
  }
  <details>
    <summary>"The letter that {reading.reader.short_name} read"</summary>
    <Paper runs={ink.printed_runs(reading.letter.text)}/>
  </details>
}

fn subject(reading: Reading) -> Text {
  habit = reading.shown else return "Re: Dot's letter"
  "{reading.letter.to.short_name}'s letter, shown by {habit.from.short_name}"
}

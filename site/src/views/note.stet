import ../rules/dates
import ../state/winding
import ../story/events

pub view Note() {
  <article>
    <p class="lead">
      "Your aunt Dot fixed every pipe in Pell's Ferry, and never finished a letter."
    </p>
    <p>
      "She died on {dates.weekday(events.day_she_died)}. The memorial is on "
      "{dates.weekday(events.memorial_day)}, and of the five people she kept writing to, only one "
      "was planning to come. Her computer remembers every key she pressed."
    </p>
    <ol>
      <li><b>"Wind a draft back."</b> " Drag the red valve to see what she wrote and unwrote."</li>
      <li><b>"Find out why."</b> " Check the dates against her calendar and invoices."</li>
      <li>
        <b>"Send each person one version."</b> " Any that ever existed, even half a sentence."
      </li>
      <li>
        <b>"Then pay a visit,"</b> " and show them a page that you've found in her books. There's "
        "time for one visit a day, through {dates.weekday(events.date_of(events.visiting_days - 1))}."
      </li>
      <li><b>"Hold the memorial,"</b> " and hear what they have to say."</li>
    </ol>
    <p>"Second thoughts? Until the doors open, you can take back a letter or a visit in Mail."</p>
    <p class="caution">"It's a small town. People show each other their mail."</p>
    <button on.click={winding.watch(:june)}>"Watch her write to June"</button>
  </article>
}

// The player's progress, which is kept in the browser and shared between tabs.
import storage
import ../rules/letters { Letter }
import ../rules/progress { Errand, Progress, TakeBackRefusal, Verdict }
import ../story/events { Event }
import ../story/exhibits { Exhibit }
import ../story/sittings { Sitting }

live saved = storage.slot("progress", Progress())

// A tab that already has the game keeps it, even if the saved text is then damaged.
pub live is_lost = @saved.is_unreadable and @saved.found is none

pub live progress = @saved.value
pub live town = @progress.town()

live day = @progress.day()
pub live today = events.date_of(@day)
pub live visits_left = events.visiting_days - @day
pub live found_visits = Exhibit.all.filter(it => @progress.has_found(it))

pub fn send(letter: Letter) -> Bool { @saved.change(it => it.send(letter)) }

pub fn visit(exhibit: Exhibit) -> Bool { @saved.change(it => it.visit(exhibit)) }

pub fn take_back(errand: Errand) -> TakeBackRefusal? { @saved.change(it => it.take_back(errand)) }

pub fn guess(sitting: Sitting, event: Event) -> Verdict {
  @saved.change(it => it.guess(sitting, event))
}

pub fn hold_memorial(week: Int) -> Bool { @saved.change(it => it.hold_memorial(week)) }

pub fn choose_again(week: Int) -> Bool { @saved.change(it => it.choose_again(week)) }

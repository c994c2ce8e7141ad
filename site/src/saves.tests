// Opening today's saves, older ones and damaged ones, and saving when there's no room.
import json
import test_tabs { css, open_tab, wait }
import ./player {
  choose_again, desk_day, mail, open_with_save, postmarks, send_sittings, standing, store_save,
  stored_save, take_back, text_of, unfold_visits,
}
import ./rules/progress { Progress }

with test_tabs

test "a save with every field opens, and taking back its visit changes just that and the round" {
  letter = `{"explained":["teo_2"],"sent":[{"to":"teo","moment":399,"round":4}],`
  errand = `{"exhibit":"teo_ceiling","after_postings":1,"round":4}`
  tab = open_with_save(
    letter + `"visits":[` + errand + `],"is_memorial_held":false,"round":4,"week":2}`
  )
  expect tab.count(css(".toast")) == 0
  expect desk_day(tab) == "Tuesday, October 14, 2003 | 4 visits left"
  expect postmarks(tab) == [
    "Teo Barragan | Monday, October 13 | Teo is coming to the memorial.",
    "Adelaide Pym | Monday, October 13",
    "Teo Barragan | Monday, October 13",
    "Adelaide Pym | Monday, October 13",
  ]

  take_back(tab, 2)
  expect desk_day(tab) == "Monday, October 13, 2003 | 5 visits left"
  expect stored_save(tab) == letter + `"visits":[],"is_memorial_held":false,"round":5,"week":2}`
}

test "a save from before weeks were counted opens at its memorial, and can be chosen again" {
  sent = `"sent":[{"to":"teo","moment":399,"round":2}]`
  tab = open_with_save("\{{sent},\"is_memorial_held\":true,\"round\":3}")
  expect postmarks(tab).size == 2 and standing(tab, :teo) == "Has read teo.txt | Coming"
  choose_again(tab)
  expect postmarks(tab) == [] and desk_day(tab) == "Monday, October 13, 2003 | 5 visits left"
}

test "a save from before things could be taken back opens whole, and its letters and visits can go" {
  sent = `"sent":[{"to":"june","moment":4},{"to":"teo","moment":4}]`
  visits = `"visits":[{"exhibit":"teo_stockroom","after_postings":2}]`
  tab = open_with_save("\{\"explained\":[\"teo_4\"],{sent},{visits},\"is_memorial_held\":false}")
  earlier = mail(tab)
  expect earlier.size == 5 and desk_day(tab) == "Tuesday, October 14, 2003 | 4 visits left"
  take_back(tab, 4)
  take_back(tab, 1)
  tab.reload()
  expect mail(tab) == earlier[..1] and desk_day(tab) == "Monday, October 13, 2003 | 5 visits left"
  expect text_of(tab, ".explained") == "1 of 19 changes of mind explained"
}

test "a save from before there were visits opens on Monday, with nothing lost" {
  saved = `{"explained":["walt_2"],"sent":[{"to":"teo","moment":399}],"is_memorial_held":false}`
  tab = open_with_save(saved)
  expect desk_day(tab) == "Monday, October 13, 2003 | 5 visits left"
  expect postmarks(tab) == [
    "Teo Barragan | Monday, October 13 | Teo is coming to the memorial.",
    "Adelaide Pym | Monday, October 13",
  ]

  expect text_of(tab, "#message-0 > p").contains("i couldn't trust my own hands")
  expect text_of(tab, "#message-1 > p").contains("Then I have ruined a young man")
  unfold_visits(tab, :walt)
  tab.click("teo.txt")
  tab.click("Apr 9")
  expect text_of(tab, ".visit > *")
    == "Visit Walt with the April 8 invoice… | Send Walt a letter first."
}

test "a saved version that never existed isn't delivered" {
  tab = open_tab("/")
  store_save(tab, `{"sent":[{"to":"june","moment":9999},{"to":"teo","moment":4}]}`)
  expect tab.is_visible("Send this version…")
  tab.click("teo.txt")
  expect tab.is_visible("Show the version you sent")
}

test "a letter that couldn't be saved is answered, and is saved with the next once there's room" {
  tab = open_tab("/")
  tab.set_storage_full(true)
  send_sittings(tab, [(:june, "Feb 14")])
  expect text_of(tab, ".message h3") == "June Albrecht"
  expect tab.is_visible("Your changes couldn't be saved on this device.")

  tab.set_storage_full(false)
  send_sittings(tab, [(:walt, "Feb 6")])
  tab.reload()
  tab.click("Open Mail")
  expect text_of(tab, ".message h3") == "June Albrecht | Walt Brandvold"
}

const notice = "Your saved game couldn't be read, so this is a new one."
const cut_short = `{"explained":[],"sent":[{"to":"py`

const forged =
  `{"sent":[{"to":"teo","moment":4}],"visits":[{"exhibit":"teo_ceiling","after_postings":1}]}`

test "the page says that a save couldn't be read until that's dismissed, and keeps its text" {
  saved = each(cut_short, forged)
  tab = open_with_save(saved)
  expect tab.is_visible(notice)
  wait(1m)
  expect tab.is_visible(notice)
  tab.click("Dismiss")
  wait(1s)
  expect not tab.is_visible(notice)

  send_sittings(tab, [(:june, "Feb 14")])
  tab.reload()
  expect postmarks(tab).size == 1 and not tab.is_visible(notice)
  expect tab.stored(:local, "progress.unread") == saved
}

test "a first visit to the page gets no notice" { expect open_tab("/").count(css(".toast")) == 0 }

const whole = `{"explained":["teo_2"],"sent":[{"to":"teo","moment":399,"round":0}],`
  + `"visits":[{"exhibit":"teo_ceiling","after_postings":1,"round":0}],"is_memorial_held":false}`

type Damage = none_at_all | cut_off | byte_lost | byte_changed

test "however a save is damaged, the page either shows the game or says why not" (
  damage: Damage,
  place: u16,
  is_open: Bool,
) {
  set_time_limit(120s)
  at = Int(place) * 7919 % whole.size
  saved: Text = match damage {
    :none_at_all => whole
    :cut_off => whole[..at]
    :byte_lost => whole[..at] + whole[at + 1..]
    :byte_changed => whole[..at] + "7" + whole[at + 1..]
  }

  tab = open_with_save(if is_open { whole } else { saved })
  if is_open { store_save(tab, saved) }
  var game = json.try_decode<Progress>(saved)
  if is_open and game is none { game = json.decode<Progress>(whole) }
  messages = (game else Progress()).town().readings.size
  expect tab.is_visible(notice) == (game is none) and postmarks(tab).size == messages

  // Nor is anything lost at the next save.
  send_sittings(tab, [(:rao, "Aug 21")])
  tab.reload()
  expect postmarks(tab).size == messages + 1 and not tab.is_visible(notice)
}

// Taking back one letter or visit from Mail.
import test_tabs { css, open_tab }
import ./player {
  ask_to_take_back, attend_early, begin_early, desk_day, mail, needle, open_with_all_explained,
  postmarks, send_sittings, standing, stored_save, take_back, text_of, visit, warmth,
}

with test_tabs

test "declining changes nothing, and confirming lets June be sent another version" {
  tab = open_with_all_explained()
  send_sittings(tab, [(:june, "Jun 18")])
  (earlier, saved) = (mail(tab), stored_save(tab))
  ask_to_take_back(tab, 0)
  expect text_of(tab, "dialog").starts_with("Take back the letter to June?")
  expect text_of(tab, "dialog").contains("june.txt as it stood on Wednesday, June 18.")
  if each(true, false) { tab.click("Keep it") } else { tab.press("escape") }
  expect mail(tab) == earlier and stored_save(tab) == saved
  expect standing(tab, :june) == "Has read june.txt | Not coming"

  take_back(tab, 0)
  expect tab.is_focused(css(".window-mail"))
  expect mail(tab) == [] and text_of(tab, ".no-mail").starts_with("No mail yet.")
  expect standing(tab, :june) == "Has read nothing | Coming" and warmth(tab, :june) == 1
  expect text_of(tab, ".explained") == "19 of 19 changes of mind explained"

  send_sittings(tab, [(:june, "Feb 14")])
  expect earlier[0].contains("Dayton") and not mail(tab)[0].contains("Dayton")

  // The needle stops short of 7.
  expect needle(tab, :june) == "rotate(85)"
  expect not attend_early(tab).from(:june).words().contains("Dayton")
}

test "what a letter stirred up goes with it, and Mrs. Pym forgets the confession" {
  tab = open_with_all_explained()
  send_sittings(tab, [(:teo, "Mar 14")])
  expect [0, 1].map(i => text_of(tab, "#message-{i} :is(h3, button)"))
    == ["Teo Barragan | Take this back…", "Adelaide Pym"]
  take_back(tab, 0)
  expect mail(tab) == [] and warmth(tab, :teo) == -3 and warmth(tab, :pym) == -1
  expect tab.count(css(".water")) == 0

  send_sittings(tab, [(:pym, "Jan 29")])
  expect mail(tab)[1].contains("a photocopy of hers")
  expect warmth(tab, :pym) == 1 and warmth(tab, :teo) == -5 and tab.count(css(".water")) == 1
}

test "a visit that's taken back gives back its day, and is offered again" {
  tab = open_with_all_explained()
  send_sittings(tab, [(:walt, "Feb 6"), (:teo, "Jul 23")])
  earlier = mail(tab)
  visit(tab, "Teo with the April 8 invoice")
  expect mail(tab).size == 4
  ask_to_take_back(tab, 2)
  expect text_of(tab, "dialog").starts_with("Take back the visit to Teo with the April 8 invoice?")
  tab.click("Take it back")
  expect mail(tab) == earlier and text_of(tab, ".news button") == "Teo"
  expect desk_day(tab) == "Monday, October 13, 2003 | 5 visits left"
  expect warmth(tab, :teo) == 0 and warmth(tab, :walt) == 1

  visit(tab, "{each("Teo", "Walt")} with the April 8 invoice")
  expect postmarks(tab)[2].contains("Monday, October 13")
}

test "two who compared letters forget both when the later one is taken back" {
  tab = open_with_all_explained()
  send_sittings(tab, [(:june, "Sep 26"), (:rao, "Aug 21")])
  earlier = mail(tab)
  expect earlier.size == 4
  take_back(tab, 1)
  expect mail(tab) == earlier[..1]
  expect standing(tab, :june) == "Has read june.txt | Coming" and warmth(tab, :june) == 2
  expect standing(tab, :rao) == "Has read nothing | Not coming" and warmth(tab, :rao) == -1
}

test "an earlier letter can go, and the rest of the week stays on its days" {
  tab = open_with_all_explained()
  send_sittings(tab, [(:walt, "Feb 6"), (:june, "Jun 18")])
  visit(tab, "June with the June 17 calendar entry")
  earlier = mail(tab)
  take_back(tab, 0)
  for _ in 0..2 {
    expect mail(tab) == earlier[1..]
    expect tab.texts(css(".about > time")) == ["Monday, October 13", "Monday, October 13"]
    expect standing(tab, :june) == "Has read june.txt | Coming"
    expect desk_day(tab) == "Tuesday, October 14, 2003 | 4 visits left"
    tab.reload()
  }

  send_sittings(tab, [(:walt, "May 8")])
  expect postmarks(tab)[2].starts_with("Walt Brandvold | Tuesday, October 14")
  expect warmth(tab, :walt) == 1
}

test "Friday can be had back from Saturday, but nothing once the doors are open" {
  set_time_limit(120s)
  tab = open_with_all_explained()
  send_sittings(tab, [(:june, "Sep 26"), (:walt, "Sep 4")])
  visit(tab, "June with the March 25 invoice")
  visit(tab, "June with the May 24 calendar entry")
  visit(tab, "June with the June 17 calendar entry")
  visit(tab, "June with the September 23 invoice")
  visit(tab, "Walt with the June 24 calendar entry")
  expect desk_day(tab) == "Saturday, October 18, 2003 | 0 visits left"
  take_back(tab, 6)
  expect desk_day(tab) == "Friday, October 17, 2003 | 1 visit left"
  visit(tab, "Walt with the September 2 calendar entry")
  expect postmarks(tab)[6..]
    == ["Walt Brandvold | Friday, October 17 | Walt is coming to the memorial."]

  begin_early(tab)
  tab.click("Open Mail")
  expect tab.count(css(".take-back[disabled]")) == 7 and tab.count(css(".take-back")) == 7
  expect tab.texts(css(".take-back-refusal")) == List.filled(
    7,
    Text("The doors are open, so it's too late. You can choose again after the memorial."),
  )
}

test "a question in one tab doesn't take back the letter that another has sent in its place" {
  (first, second) = (open_with_all_explained(), open_tab("/"))
  send_sittings(first, [(:teo, "Jul 23")])
  ask_to_take_back(first, 0)
  ask_to_take_back(second, 0)
  first.click("Take it back")
  send_sittings(first, [(:teo, "Mar 14")])
  earlier = mail(first)
  second.click("Take it back")
  expect second.is_visible("Nothing was taken back. You had already taken it back in another tab.")
  expect earlier.size == 2 and earlier[0].contains("The joint that let go was mine")
  expect mail(first) == earlier and mail(second) == earlier
}

test "the page says what has to be taken back first, and that frees the one before" {
  tab = open_with_all_explained()
  send_sittings(tab, [(:june, "Jun 18")])
  visit(tab, "June with the June 17 calendar entry")
  send_sittings(tab, [(:walt, "Feb 6")])
  expect tab.texts(css(".take-back-refusal")) == [
    "Take back the visit to June with the June 17 calendar entry first. "
      + "What came of it depends on this letter.",
    "Take back the letter to Walt first. While it has a later date, this day can't be given back.",
  ]

  for position in reverse 0..3 {
    expect tab.count(css(".take-back[disabled]")) == position
    take_back(tab, position)
  }

  expect mail(tab) == []
}

test "a visit made in another tab isn't lost to a question that was already open" {
  (first, second) = (open_with_all_explained(), open_tab("/"))
  send_sittings(first, [(:june, "Jun 18")])
  ask_to_take_back(second, 0)
  visit(first, "June with the May 24 calendar entry")
  second.click("Take it back")
  expect text_of(second, ".toast").contains("Nothing was taken back. Take back the visit to June")
  expect mail(first).size == 2 and mail(second).size == 2
}

test "a question still means the same visit after another tab takes back an earlier letter" {
  (first, second) = (open_with_all_explained(), open_tab("/"))
  send_sittings(first, [(:walt, "Feb 6"), (:june, "Jun 18")])
  visit(first, "June with the June 17 calendar entry")
  earlier = mail(first)
  ask_to_take_back(second, 2)
  take_back(first, 0)
  second.click("Take it back")
  expect mail(first) == [earlier[1]] and mail(second) == [earlier[1]]
}

test "nor does a question take back the very same letter or visit, if it's been done again" {
  (first, second) = (open_with_all_explained(), open_tab("/"))
  is_visit = each(false, true)
  position = if is_visit { 1 } else { 0 }
  send_sittings(first, [(:june, "Jun 18")])
  if is_visit { visit(first, "June with the May 24 calendar entry") }
  earlier = mail(first)
  ask_to_take_back(second, position)
  take_back(first, position)
  if is_visit {
    visit(first, "June with the May 24 calendar entry")
  } else {
    send_sittings(first, [(:june, "Jun 18")])
  }

  second.click("Take it back")
  expect second.is_visible("Nothing was taken back. You had already taken it back in another tab.")
  expect mail(first) == earlier and mail(second) == earlier
}

test "the Read Me tells of taking things back" {
  expect text_of(open_tab("/"), ".window-note p").contains("take back a letter or a visit in Mail")
}

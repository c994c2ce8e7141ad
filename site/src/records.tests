// What the neighbors make of the records that they're shown, from Monday to the memorial.
import test_tabs { css }
import ./player {
  attend_early, desk_day, open_with_all_explained, postmarks, row_of, send_keystroke, send_sittings,
  standing, text_of, unfold_visits, visit, warmth,
}

with test_tabs

test "the specialist explains the man from Dayton, and brings June back" {
  tab = open_with_all_explained()
  send_sittings(tab, [(:june, "Jun 18")])
  visit(tab, "June with the June 17 calendar entry")
  expect postmarks(tab) == [
    "June Albrecht | Monday, October 13 | June is no longer coming to the memorial.",
    "June Albrecht | Monday, October 13 | June is coming to the memorial.",
  ]

  expect text_of(tab, "#message-1 blockquote") == "Get a man from Dayton"
  tab.click("The calendar entry that June saw")
  expect text_of(tab, "#message-1 .record p").ends_with("He looked at his shoes.")
  speech = attend_early(tab).from(:june)
  expect speech.heading == "June Albrecht stands up" and speech.words().contains("a specialist")
  expect not speech.words().contains("love")
}

test "June answers records that don't move her, and says nothing of a pie that she wasn't sent" {
  tab = open_with_all_explained()
  send_sittings(tab, [(:june, "Jun 18")])
  visit(tab, "June with the March 25 invoice")
  visit(tab, "June with the May 24 calendar entry")
  expect text_of(tab, "#message-1 > p").starts_with("I remember those carnations")
  expect text_of(tab, "#message-2 > p").starts_with("So the wedding is where she found out")
  expect not text_of(tab, ".message > :is(p, blockquote)").contains("pie")
  expect standing(tab, :june) == "Has read june.txt | Not coming"
  expect text_of(tab, ".has-seen") == "Has seen the March 25 invoice, the May 24 calendar entry"
  expect desk_day(tab) == "Wednesday, October 15, 2003 | 3 visits left"
  unfold_visits(tab, :june)
  expect tab.texts(css("{row_of(:june)} .visit button[disabled]"))
    == ["Visit June with the March 25 invoice…", "Visit June with the May 24 calendar entry…"]
}

test "the invoice gives Teo the truth, and stops Mrs. Pym from passing on the blame" {
  tab = open_with_all_explained()
  send_sittings(tab, [(:teo, "Jul 23")])
  visit(tab, "Teo with the July 22 invoice")
  expect standing(tab, :teo) == "Has read teo.txt | Not coming"
  visit(tab, "Teo with the March 12 invoice")
  expect warmth(tab, :teo) == 3 and text_of(tab, "#message-2 > p").contains("like jewelry")
  expect text_of(tab, ".news button") == "Teo | Mrs. Pym" and tab.count(css(".water")) == 1
  expect text_of(tab, "#message-3 .eyebrow") == "Re: the March 12 invoice, shown by Teo"
  expect text_of(tab, "{row_of(:pym)} :is(.has-read, .has-seen)")
    == "Has read no letter | Has seen the March 12 invoice"
  tab.click("Open Mail")
  tab.click("The invoice that Mrs. Pym saw")
  expect text_of(tab, "#message-3 .remarks").contains("is number 11")

  send_sittings(tab, [(:pym, "Jan 29")])
  expect postmarks(tab) == [
    "Teo Barragan | Monday, October 13",
    "Teo Barragan | Monday, October 13",
    "Teo Barragan | Tuesday, October 14 | Teo is coming to the memorial.",
    "Adelaide Pym | Tuesday, October 14",
    "Adelaide Pym | Wednesday, October 15",
  ]

  expect not text_of(tab, ".message").contains("The joint that let go was mine")
  expect warmth(tab, :pym) == -1 and standing(tab, :teo) == "Has read teo.txt | Coming"
}

test "the invoice doesn't take back the photocopy" {
  tab = open_with_all_explained()
  send_sittings(tab, [(:teo, "Jul 23"), (:pym, "Jan 29")])
  earlier = tab.texts(css(".message"))
  expect warmth(tab, :pym) == 1 and earlier[2].contains("a photocopy of hers")
  visit(tab, "Teo with the March 12 invoice")
  expect tab.texts(css(".message"))[..3] == earlier
  expect warmth(tab, :teo) == -2 and warmth(tab, :pym) == -1
  expect text_of(tab, ".answer") == "Coming | Not coming | Not coming | Not coming | Not coming"
}

test "Teo's chair knows that the joint wasn't his" {
  tab = open_with_all_explained()
  send_sittings(tab, [(:teo, "Jan 31")])
  visit(tab, "Teo with the March 12 invoice")
  expect warmth(tab, :teo) == -4
  chair = attend_early(tab).from(:teo)
  expect chair.heading == "Teo's chair is empty"
  expect chair.words().contains("number 11. wasn't mine.")
    and not chair.words().contains("bad joint")
}

test "the confession sends Mrs. Pym back to her nephew's call" {
  tab = open_with_all_explained()
  send_sittings(tab, [(:pym, "May 21")])
  visit(tab, "Mrs. Pym with the April 14 calendar entry")
  expect warmth(tab, :pym) == 1
  send_sittings(tab, [(:teo, "Mar 14")])
  expect postmarks(tab)[3..] == ["Adelaide Pym | Tuesday, October 14"]
  expect text_of(tab, "#message-3 blockquote") == "The joint that let go was mine"
  expect text_of(tab, "#message-3 > p").contains("I have gone back to my nephew's call.")
  expect warmth(tab, :pym) == 3
  expect attend_early(tab).from(:pym).heading == "Adelaide Pym stands up"
}

test "Teo takes the dry tank on to Walt the same day" {
  tab = open_with_all_explained()
  send_sittings(tab, [(:walt, "Feb 6"), (:teo, "Jul 23")])
  visit(tab, "Teo with the April 8 invoice")
  expect postmarks(tab)[2..] == [
    "Teo Barragan | Monday, October 13 | Teo is coming to the memorial.",
    "Walt Brandvold | Monday, October 13 | Walt is no longer coming to the memorial.",
  ]

  unfold_visits(tab, :walt)
  expect warmth(tab, :walt) == -1 and tab.is_disabled("Visit Walt with the April 8 invoice…")
}

test "Walt answers the dry tank just once" {
  tab = open_with_all_explained()
  send_sittings(tab, [(:walt, "Feb 6"), (:teo, "Jul 23")])
  visit(tab, "Walt with the April 8 invoice")
  visit(tab, "Teo with the April 8 invoice")
  expect postmarks(tab)[2..] == [
    "Walt Brandvold | Monday, October 13 | Walt is no longer coming to the memorial.",
    "Teo Barragan | Tuesday, October 14 | Teo is coming to the memorial.",
  ]

  expect warmth(tab, :walt) == -1
}

test "Walt doesn't refuse to tell, and then go on to the furnace" {
  tab = open_with_all_explained()
  send_keystroke(tab, :walt, 736)
  visit(tab, "Walt with the April 8 invoice")
  tribute = attend_early(tab).from(:walt)
  expect tribute.heading == "Walt Brandvold stands up"
  speech = tribute.words()
  expect speech.starts_with("“Dot knew the worst thing about me")
  expect speech.contains("the furnace here, with my initials on it")
  expect not speech.contains("not going to tell") and not speech.contains("next year")
}

test "Walt still won't tell if he has nothing to add, or only the sink" {
  tab = open_with_all_explained()
  send_sittings(tab, [(:walt, "May 8")])
  if each(false, true) { visit(tab, "Walt with the May 6 invoice") }
  expect attend_early(tab).from(:walt).paragraphs[0]
    == "“Dot knew the worst thing about me, and she went and found out why. Most people stop at the "
      + "first part. I'm not going to tell you what it was. I might next year.”"
}

test "of two records that moved Teo as much, he mentions the ceiling, whichever he saw first" {
  tab = open_with_all_explained()
  send_sittings(tab, [(:teo, "Jul 23")])
  (first, second) = each(("March 12", "April 8"), ("April 8", "March 12"))
  visit(tab, "Teo with the {first} invoice")
  expect warmth(tab, :teo) == 1
  visit(tab, "Teo with the {second} invoice")
  expect warmth(tab, :teo) == 2

  [speech, mention] = attend_early(tab).from(:teo).paragraphs else panic("a speech and a mention")
  expect speech
    == "“She taught me the trade. Wipe the joint, and don't run the water until you're sure.”"
  expect mention.contains("number 11") and not mention.contains("cobweb")
}

test "Walt's chair has nothing on it if the record that he saw didn't move him" {
  tab = open_with_all_explained()
  send_sittings(tab, [(:teo, "Apr 9"), (:walt, "Feb 6")])
  visit(tab, "Walt with the September 2 calendar entry")
  expect warmth(tab, :walt) == -3
  chair = attend_early(tab).from(:walt)
  expect chair.heading == "Walt's chair is empty"
  expect chair.paragraphs == ["Nothing. The blinds at the hardware store are down."]
}

test "Walt's chair loses its “Nothing.” once a record moves him to leave a note" {
  tab = open_with_all_explained()
  send_sittings(tab, [(:teo, "Apr 9"), (:walt, "Feb 6")])
  visit(tab, "Walt with the May 6 invoice")
  expect warmth(tab, :walt) == -2
  chair = attend_early(tab).from(:walt)
  expect chair.heading == "Walt's chair is empty"
  expect chair.paragraphs == [
    "The blinds at the hardware store are down.",
    "A paint chip has been left there, with printing on the back: "
      + "\"THANK HER FOR THE SINK IN ROOM 12.\"",
  ]
}

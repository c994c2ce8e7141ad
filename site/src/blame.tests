// Whether Mrs. Pym passes on "the boy is to blame" depends on what she has read by then.
import test_tabs { css, open_tab }
import ./player {
  attend_early, open_with_save, send_keystroke, send_sittings, standing, store_save, text_of,
}

with test_tabs

const photocopy = "Mrs. Pym sent me a photocopy of hers. for my records, she says"

test "having read the confession, Mrs. Pym answers her letter and keeps it from Teo" {
  tab = open_tab("/")
  send_sittings(tab, [(:teo, "Mar 14"), (:pym, "Jan 29")])
  expect tab.texts(css("#message-2 > p")) == [
    "I am in receipt of your late aunt's letter, and have not corrected it.",
    "It is what I asked for. Since it was her own work, I cannot think where to file it.",
    "I now have it in writing both ways. One of these was set down to please me, "
      + "and I am ashamed to see that it did.",
  ]

  expect not tab.is_visible(photocopy)
  expect standing(tab, :teo) == "Has read teo.txt | Coming"
  expect standing(tab, :pym) == "Has read teo.txt, mrs_pym.txt | Not coming"
  memorial = attend_early(tab)
  expect memorial.from(:teo).words().starts_with("“It was her joint.")
  expect memorial.from(:pym).words().contains("Mrs. Pym regrets that she is in Dayton")
}

test "a photocopy that went out before she knew stays in Mail, and keeps Teo away" {
  tab = open_tab("/")
  send_sittings(tab, [(:pym, "Jan 29")])
  earlier = tab.texts(css(".message"))
  send_sittings(tab, [(:teo, "Mar 14")])
  expect tab.texts(css(".message"))[..2] == earlier and tab.is_visible(photocopy)
  expect standing(tab, :teo) == "Has read mrs_pym.txt, teo.txt | Not coming"
  expect attend_early(tab).from(:teo).words().starts_with("A photocopy, folded small.")
}

test "Teo and Walt still come when she gets a blame that she knows is false" {
  tab = open_tab("/")
  send_sittings(tab, [(:teo, "Mar 14"), (:walt, "Feb 6"), (:pym, "Jan 29")])
  expect standing(tab, :teo) == "Has read teo.txt | Coming"
  expect standing(tab, :walt) == "Has read walt.txt | Coming"
  expect standing(tab, :pym) == "Has read teo.txt, mrs_pym.txt, walt.txt | Not coming"
  expect attend_early(tab).ending.heading == "3 of the 5 came"
}

test "once she knows better she doesn't show Walt her letter, though he shows her his" {
  tab = open_tab("/")
  send_sittings(tab, [(:pym, "Jan 29"), (:teo, "Mar 14"), (:walt, "Feb 6")])
  expect tab.is_visible(photocopy)
  expect standing(tab, :teo) == "Has read mrs_pym.txt, teo.txt | Not coming"
  expect standing(tab, :walt) == "Has read walt.txt | Coming"
  expect standing(tab, :pym) == "Has read mrs_pym.txt, teo.txt, walt.txt | Not coming"
}

test "the confession stops her even when it came in Walt's letter, by way of Teo" {
  tab = open_tab("/")
  send_sittings(tab, [(:walt, "Jun 26"), (:pym, "Jan 29")])
  expect text_of(tab, "#message-2 header :is(h3, p)")
    == "Adelaide Pym | Walt's letter, shown by Teo"
  expect standing(tab, :teo) == "Has read walt.txt | Coming"
  expect standing(tab, :walt) == "Has read walt.txt | Coming"
}

test "she shows Walt her letter as soon as he has one, before the confession in his reaches her" {
  tab = open_tab("/")
  send_sittings(tab, [(:pym, "Jan 29"), (:walt, "Jun 26")])
  expect tab.texts(css(".message .eyebrow"))[3..] == [
    "Mrs. Pym's letter, shown by Mrs. Pym",
    "Walt's letter, shown by Walt",
    "Walt's letter, shown by Teo",
  ]
}

test "having read no confession, she shows the blame to both Teo and Walt" {
  tab = open_tab("/")
  send_sittings(tab, [(:pym, "Jan 29"), (:walt, "Feb 6")])
  expect standing(tab, :teo) == "Has read mrs_pym.txt | Not coming"
  expect standing(tab, :walt) == "Has read walt.txt, mrs_pym.txt | Not coming"
  expect standing(tab, :pym) == "Has read mrs_pym.txt, walt.txt | Coming"
}

test "she takes a letter with both the blame and the confession to the car wash" {
  tab = open_tab("/")
  send_sittings(tab, [(:teo, "Mar 14")])
  send_keystroke(tab, :pym, 222)
  expect text_of(tab, "#message-3 > p").starts_with("Mrs. Pym came to the car wash.")
  expect standing(tab, :teo) == "Has read teo.txt, mrs_pym.txt | Not coming"
}

test "a retraction doesn't cancel the blame" {
  tab = open_tab("/")
  send_keystroke(tab, :pym, 156)
  tab.click(css("#message-0 summary"))
  expect text_of(tab, "#message-0 .paper").ends_with("the boy is to blame. No.")
  expect text_of(tab, "#message-0 > p").contains("I have filed it.") and tab.is_visible(photocopy)
  expect standing(tab, :pym) == "Has read mrs_pym.txt | Coming"
}

test "in a saved game, the order of the letters decides whether Teo gets the photocopy" {
  (confession, blame) = (`{"to":"teo","moment":399}`, `{"to":"pym","moment":152}`)
  tab = open_with_save("\{\"sent\":[{confession},{blame}]}")
  expect standing(tab, :teo) == "Has read teo.txt | Coming"

  store_save(tab, "\{\"sent\":[{blame},{confession}]}")
  tab.reload()
  expect standing(tab, :teo) == "Has read mrs_pym.txt, teo.txt | Not coming"
}

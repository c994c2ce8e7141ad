import test_tabs { css, open_tab }
import ./player { send, text_of }

with test_tabs

test "a reply quotes what was sent, and encloses the letter" {
  tab = open_tab("/")
  tab.click("Open Mail")
  expect text_of(tab, ".no-mail").starts_with("No mail yet.")
  send(tab, :june, "Get a man from Dayton. I am too")
  expect text_of(tab, ".message h3") == "June Albrecht"
  expect text_of(tab, ".message blockquote") == "Get a man from Dayton"
  paragraphs = tab.texts(css(".message > p"))
  expect paragraphs[1].starts_with("Dayton. All those years")
  expect paragraphs[2] == "And then it stops. “Dayton. I am too” what, Dot?"
  tab.click("The letter that June read")
  expect text_of(tab, ".message .paper")
    == "June, About your faucet. It is old and not worth the trouble. Get a man from Dayton. I am too"
}

test "a blank page and a bare greeting each get an answer" {
  tab = open_tab("/")
  send(tab, :teo, "")
  send(tab, :rao, "Dear Dr.")
  expect tab.is_visible("it's blank. so, same as all year")
  expect tab.is_visible("It sounds like her. It doesn't change my findings.")
  expect tab.count(css(".message blockquote")) == 0
  expect text_of(tab, ".news button") == "Dr. Rao"
}

test "whoever is shown a letter says whose it was, and who showed it" {
  tab = open_tab("/")
  send(tab, :walt, "Go and show Teo")
  expect text_of(tab, ".message h3") == "Walt Brandvold | Teo Barragan | Adelaide Pym"
  expect text_of(tab, ".news button") == "Walt | Teo | Mrs. Pym"
  expect text_of(tab, ".message .eyebrow")
    == "Re: Dot's letter | Walt's letter, shown by Walt | Walt's letter, shown by Teo"
}

test "Neighbors shows what each has read, and whether they're coming" {
  tab = open_tab("/")
  tab.click("Open Neighbors")
  expect text_of(tab, ".answer") == "Coming | Not coming | Not coming | Not coming | Not coming"
  expect tab.count(css(".water")) == 0

  // Teo goes from -3 to 1, and takes his letter to Mrs. Pym, who goes from -1 to -2.
  send(tab, :teo, "was mine")
  expect text_of(tab, ".answer") == "Coming | Coming | Not coming | Not coming | Not coming"
  expect tab.texts(css(".has-read"))[..3]
    == ["Has read nothing", "Has read teo.txt", "Has read teo.txt"]
  expect tab.attribute(css("li:nth-child(2) .needle"), "transform") == "rotate(7)"
  expect tab.attribute(css("li:nth-child(3) .needle"), "transform") == "rotate(-35)"
  expect ["x1", "y1", "x2", "y2"].map(name => tab.attribute(css(".water"), name) else "")
    == ["295", "54", "295", "190"]
}

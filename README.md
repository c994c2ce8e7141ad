# The Plumber's Unsent Drafts

Your aunt Dot fixed every pipe in Pell's Ferry, and never finished a letter. This is her computer, with five drafts on it and every key that she pressed.

- **Drafts.** Drag the valve along the pipe to wind a letter back and forth. The arrow keys turn it one keystroke at a time, and Play lets you watch her write.
- **Calendar and Invoices.** She changed her mind 19 times. Find the record that explains each one.
- **Send** each neighbor one version. It can be any that ever existed, even half a sentence or the blank page.
- **Visit** a neighbor who has had their letter, with a record that you've found. There's time for one visit a day, from Monday to Friday.
- **Mail and Neighbors.** They reply, show each other their letters, and decide whether to come. A letter or a visit can be taken back from its reply.
- **Memorial.** Hear what they say, and then choose again if you like. All five chairs can be filled.

To read two windows side by side, drag one by its title, or press its Move across button.

Progress is kept in the browser. The page is written in Stet, whose pages are experimental, and has been tried only in Chromium. It needs Node 22.15 or later.

    stet run --watch    # serves it at http://127.0.0.1:8080
    stet prove          # proves the claims
    stet test           # runs the tests
    stet release        # writes the site to site/dist

## Where the brief was silent

- A version is the page after any keystroke, and not just after a finished edit.
- A passage counts once all of its highlighted words are in the letter, as whole words. The neighbors don't weigh the rest, though they notice if their own letter ends in the middle of a sentence.
- A retraction doesn't cancel a passage. While "the boy is to blame" is highlighted it counts, even with "No." after it.
- Walt may be surprised that she knew of the money, even after reading about the oil. Teo may doubt himself after reading about the oil, since her word on that isn't proof to him. June and Mrs. Pym may quote the price of an invoice's parts.
- A passage moves a neighbor only once. If their own letter has one that they've already been shown, they say so.
- Once Mrs. Pym has read "The joint that let go was mine", in anybody's letter, or seen the March 12 invoice, she shows nobody a letter that has "the boy is to blame" without that confession. A letter with both still travels. She still answers her own letter, and others still show her theirs.
- What counts is what she had read when she would have shown it, so the order of sending can change who comes. A copy that went out before she knew has been read, and its replies and its effect stay.
- News travels before the next letter is sent, and older letters go round first. So if Mrs. Pym is waiting to compare letters with Walt, she shows him hers before a confession in his can reach her.
- Two secrets do travel. Mrs. Pym shows June the letter with the piano, along with Dot's listening. If Walt owns up, Teo takes that letter on to Mrs. Pym, oil money and all.
- A saved game keeps its letters, its visits and their order, and all the rest is worked out from those by these rules. The five drafts that can be sent are final, key for key, so saves need no edition.
- Winding or playing never moves the pipe, its dates or the buttons, on any screen from 360×640 up, or at 844×390. Where the draft and its explanation don't both fit, they scroll. On a phone that's held sideways, the controls go beside them. That's tested on seven screens (steady_controls.tests).
- A save that can't be read gives way to a new game, and the page says so until that's dismissed. Its text stays where it is, so a reload gets the notice again, until the new game is first saved and it moves to "progress.unread". That's tested on randomly damaged saves (unreadable_saves.tests).
- Explaining her changes of mind gives hints and offers visits, and is never needed in order to send a version.

## Visits

- Explaining a change of mind offers one visit, which shows that invoice or calendar entry to the neighbor whose draft it changed. It's offered under the explanation, and in Neighbors, where each neighbor's visits unfold to say what the records are about. Nothing gives away one that hasn't been found.
- Neighbors counts the found records that each neighbor has yet to see, from anybody, and says when none is left. The ones that they've seen still unfold.
- The neighbor must have had their own letter, and must not have seen that record. If a visit can't be made, the page says why.
- A visit ends the day, and letters take no time. The week begins on Monday, October 13. On Saturday letters still go, but there are no visits. Opening the doors skips to Saturday.
- site/src/story/exhibits.stet has what each record does to each neighbor's warmth. Some count only with a passage, or with "the truth", which is the confession or the March 12 invoice. A row counts once, when its neighbor has both halves, in either order, and that reply joins them. The invoice isn't the confession, which still moves its reader.
- The same day, Teo takes March 12 on to Mrs. Pym, and April 8 on to Walt unless Walt has seen it. They reply even if they've had no letter. No other record travels.
- Whoever a record has moved mentions one such record at the memorial. If several have, it's the one that pulled hardest toward coming for a guest, and toward staying away for an empty chair. A speech or chair that would then go back on itself is reworded.
- No reply, speech or chair reads as if unaware of a record that its author had seen by then.
- Every message shows its day, and says so if it changed whether its writer is coming. That compares before and after the whole message.
- Choosing again takes back the visits too, returns to Monday, and keeps the explanations. A save from before there were visits opens on Monday.

## Taking one thing back

- Each reply to one of the player's own letters or visits has "Take this back…", which asks first. That reply leaves Mail, with the messages that were under "Latest" with it, and the week is as if that one thing had never been done. The neighbor can be sent any version, or the visit is offered again and its day comes back.
- It never costs the player another letter, visit or explanation, and every other message stays as it is, on its day. What's taken back stays so, after a reload and in every tab.
- **So it's refused while something later depends on it.** The ticket leaves this open, and the rules below outrank it. The page says what to take back first, and until the doors are open the last letter or visit can always go.
  - A letter stays while its neighbor has been visited, since a visit needs a letter.
  - A letter stays if, without it, any later message would go, or read differently, or say something else about coming, or a new one would turn up among them. Otherwise a neighbor would be left answering what they had never read, or their mail would be rewritten.
  - A visit stays while there's any later letter or visit. Those are dated after it, so giving its day back would allow two visits on one day, or an answer on Monday to a letter that comes on Tuesday.
- Nothing can be taken back once the doors are open, except by choosing again.
- If another tab has taken it back, confirming changes nothing, and says so. That holds even if the same version has been sent again since, or the same visit made.

## The rules that it keeps

Three gaps apply to all of these rules. REVIEWS.md has the known bugs.
- No proof covers what's drawn on the screen. Page tests read that back.
- No proof says that the page won't stop with an error or hang. They cover the answers that it does give.
- The proofs know which passages and records a reply or speech is marked as being about, but not what its words mean. The words are tested against hand-made lists of telltale phrases, and a slip in other words gets past those.

**Every version you send matches her draft at that moment, character for character.**
- Proved: a letter's text is what you get by pressing that draft's keys one at a time on a blank page, up to the chosen moment. There's a letter for every moment of the draft, and for no other.
- Proved: until the memorial, you can send to any neighbor who has no letter. The moment that you send is the one that they get, and sending another letter, guessing or holding the memorial doesn't change it.
- Only tested: turning her scripts into those keys, which is compared with a plain typist at every keystroke; that the editor, the preview and the mail show that text; and that it comes back after a reload. Page tests can't tell one space from several, and look at line breaks only in the preview.
- A save holds the moment, and never the text, so it relies on the drafts being final. The tests in rules/drafts.tests pin every version that can be sent.

**Recipients respond only to passages they received or were shown by someone else.**
- Proved: a passage is in a letter just when its words are there as whole words, so "I have loved your pie" doesn't say "I have loved you".
- Proved: nobody reads a letter unless it was sent to them, or shown by someone who had already read it, and nobody reads it twice. Neighbors show a letter just when the tables in story/habits.stet call for it.
- Proved: June never shows Teo a letter with Dot's love or the boat in it. Walt never shows Mrs. Pym that he took the oil money or that it was repaid. Mrs. Pym never shows Walt that Dot listened to her play. Only the whole passage is kept secret, so a letter that stops one key short of it can be shown.
- Proved: nobody reacts to a passage, or quotes it in a reply, before they have read it. Each reaction comes once, as soon as they have read all the passages that it's about. The speech or empty chair that's picked for them is the first in their table that fits what they have read and whether they're coming.
- Only tested: that the replies and speeches are then written from those reactions and picks, and that everyone answers each passage in their own letter.
- Only tested: how warm everyone feels, and so who comes; that everyone has a speech or an empty chair; and that none of those secrets reaches that person through somebody else, except Walt's when Dot tells him to own up. This runs on all 65,520 choices of which passages to send to whom, with no visits, and with Teo's, Mrs. Pym's and Walt's letters in every order. Random games try the other orders.
- Only tested: that the words of a reply or speech don't speak of, or borrow from, a passage that its author may not have read (story/responses.tests).
- Only tested, on random weeks: that nobody claims more time with a letter or a record than Mail's dates allow. A reply has had no night to think, and nor has the memorial after Saturday's letters. story/chronology.tests lists what the neighbors say of days, nights and sleep, and fails on a new phrase that has any of its words for those.
- Only tested: that nobody writes or speaks as if unaware of her love or her bad joint after reading of it, or writes so of the oil money (rules/answers.tests, story/responses.tests and story/awareness.tests).

**Mrs. Pym never passes on the blame without the confession once she has read that the joint was Dot's, or seen the March 12 invoice.**
- Proved, for any letters and visits in any order.
- Only tested: that older letters go round first, which decides what she has read when the blame and the confession cross.

**Nobody responds to a record that they haven't been shown.**
- Proved: a neighbor sees a record only on a visit, or from Teo once he has seen it, and never twice. Teo passes on only March 12 to Mrs. Pym and April 8 to Walt.
- Proved: a reply answers a record only once its writer has seen it. A record that can move a neighbor counts once, as soon as they have seen it and know whatever else it needs. Whoever has been moved by records has one of them picked for the memorial, and nobody else has one.
- Only tested, on every game of up to two letters and two visits, and on random whole weeks: that who sees what, on which day, and everyone's warmth match a plain model; and that no reply, speech or chair reads as if unaware of a record (story/awareness.tests).
- Only tested: that the words speak of no record that their author may not have seen; that a reply links a record with what it needs, whichever came first; that the record that was picked is mentioned; and that the mention doesn't give away what the speech or chair has just held back (story/mentions.tests).
- Only tested, on every two letters in both orders: that with no visits the replies and speeches are word for word the ones that were recorded.

**The player shows only records that they have found, at most one a day, and none after Friday.**
- Proved: each visit shows a record that the player has found, to the neighbor whose draft it changed, after their letter. No two share a day, and all are in the first five days. None is accepted once the doors are open.
- That holds for any save that opens. One that's been edited to hold a visit that wasn't found doesn't open, and is treated like any save that can't be read.
- Proved: a visit takes one day, and a letter takes none.
- Only tested: that each of the 19 changes of mind offers its own visit, that no visit which the rules allow is refused, that a saved visit is played in its place among the letters, and that the desk shows the right day.

**No visit or letter takes back, rewrites or redates anything that a neighbor has already read or written.**
- Proved: one more letter or visit changes nothing about who had read what, on which day, who showed it to them, or how they took it. It changes no word of an earlier reply, nor what that says about coming.
- Only tested, on every two letters in both orders and on random weeks: the page replays the whole week from the save after each move, and that brings back the same earlier mail.

**Taking one thing back never costs the player another letter, visit or explanation.**
- Checked on every call: the week is replayed without that thing, and it's taken back only if the rest of the mail comes out the same. So all the rules above still hold afterward.
- Proved, given that check: the messages that go are its reply and what that stirred up. Every other message stays word for word and on its day, and every other letter, visit and explanation stays too. Its reader forgets it, a visit gives back one day, and a letter gives back none.
- Proved: the page does it only after a yes, and never once the doors are open. A refusal changes nothing.
- Only tested, on every two letters in both orders and on random weeks: that it's refused only when the rest of the mail would change, that the last thing can always go, and that it can then be done again. Which later thing the page names is tested by examples.

**What's taken back stays so, after a reload and in every tab.**
- Only tested: that it's gone after a reload and in a second tab, and that older saves open whole.
- Only tested: that "Take this back…", left open in another tab, takes nothing that was done since. The save counts how often things have been taken back, and marks each letter and visit with that count, so a tab can tell one from the same thing done again.

**A question left open in one tab never wipes or ends a week that was begun since in another.** Once another tab has chosen again, a yes to "Choose again…" or "Leave the rest unsent?" changes nothing, and the page says so.
- Proved: opening the doors and choosing again each name a week, and change nothing if the save is on another. Choosing again begins a week with a higher number, and never wipes one whose doors haven't been opened.
- Only tested: that each question names the week in which it was asked. Every question that the page asks is left open while another tab chooses again (old_questions.tests).
- Weeks are counted in the save. If that's erased or can't be read, the count starts again, and a question from the old game's first week can pass for one from the new game's.

**Dates in the drafts, invoices and calendar always agree.** One table dates every event, and all three take their dates from it.
- Proved: each day of the calendar has just the events of that date and her sittings on it, and each job leads to its own invoice. Invoice numbers run in order of date. A draft's sittings do too, and each is within the week after the event that caused it, and before her death.
- Proved: every job at the diner is on a Tuesday, one of them is on the day of the scan, and the diagnosis comes 140 days after the checkup.
- Only tested: that the dates, weekdays, months and spans of time inside the prose agree with the table. story/chronology.tests lists each one, or marks it as off the calendar, and fails on a new one that has any of its words for time.
- Only tested: the dates as they're printed for every event, invoice and sitting in the calendar, the calendar's grid, and that it lists the sittings of just the files that the player can see.

Checked as the page is built: the words that a script erases or moves to are on the page, just once. Checked as it runs: a draft is never wound to a moment that it doesn't have.

## The code

| In site/src | What it has |
|-|-|
| story/ | The people, the dates and the prose, mostly as tables. It's all spoilers. |
| rules/ | Editing histories, letters, the town and the memorial, with no vars or views |
| state/ | The saved game, the windows, and where each draft is wound to |
| views/ | The windows and drawings, each with its style sheet |

It uses Stet's look, icons, tabs, dialogs, tooltips and toasts, and extra/data_table for the invoices. These parts were left:
- extra/diff_view works out the difference between two texts. Here the real keystrokes are known, and are shown one at a time.
- extra/undo goes back through copies of a value, latest first and in one tab. Here an earlier thing can go while later ones stay.
- extra/panes tiles the screen, and a desktop's windows overlap.
- extra/data_table isn't used for the month, whose squares aren't rows of records.
- The menus and shortcuts widgets have nothing to hold, since every command is a button in plain sight.

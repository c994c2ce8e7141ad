# The Plumber's Unsent Drafts

This is a short story game that's played in a browser. Your aunt Dot fixed every pipe in Pell's Ferry, and never finished a letter. You have her computer, with five drafts on it and every key that she pressed. You work out why she kept changing her mind, and choose which version each neighbor finally gets. What they read decides whether they come to her memorial, and what they say there.

This page is safe to read as far as the heading "Spoilers".

## Running it

You need Stet, and Node 22.15 or later. Stet's pages are experimental, and this one has been tried only in Chromium.

    stet run --watch    # serves it at http://127.0.0.1:8080
    stet prove          # proves the claims
    stet test           # runs the tests
    stet release        # writes the site to site/dist

### A first letter

1. Run `stet run --watch` in this folder, and open http://127.0.0.1:8080. Drafts shows june.txt as Dot left it. In a narrow window, press **Drafts** in the dock to see it.
2. Press **Previous edit**. That winds her last, unfinished words off the page.
3. Press **Send this version…**, and then **Send it**.
4. Mail opens, with this reply from June Albrecht:

> It came in the middle of breakfast, hon. I let a whole grill of eggs go.
>
> > I put in a new washer
>
> I know she did. It hasn't dripped once. I can't tell you how I hate it.

To try another version, press **Take this back…** under the reply, and then **Take it back**.

## Playing it

- In **Drafts**, drag the valve along the pipe to wind a letter back and forth. The arrow keys turn it one keystroke at a time, and Play lets you watch her write.
- She changed her mind 19 times. Look in **Calendar** and **Invoices** for the record that explains each one. That gives you a hint, and lets you take the record on a visit.
- Send each neighbor a version, and read the replies in **Mail**. **Neighbors** shows who has read what, and how warm each of them feels toward coming.
- When you're ready, open the doors in **Memorial**. All five chairs can be filled, and afterward you can choose again.

To read two windows side by side, drag one by its title, or press its Move across button.

## Known limits

- In dark high contrast, the key to the highlighting above the draft can't be read.
- Weeks are counted in the save, so the count starts afresh if the save is erased or can't be read. A question left open from the old game's first week can then pass for one from the new game's.

## The rules, and how sure they are

A rule that's **proved** holds for every game. One that's **only tested** has held in the games that the tests play. The proofs leave three gaps:
- They don't cover what's drawn on the screen, which page tests read back.
- They cover the answers that the page gives, and don't say that it won't hang or stop with an error.
- They know which passages and records a reply or a speech is marked as being about, but not what its words mean. The words are tested against hand-made lists of telltale phrases, and a slip in other words gets past those.

### Letters

These are proved:
- A version is the page after any keystroke, so it can be half a sentence or blank. Its text is what you get by pressing that draft's keys one at a time up to that moment, character for character. Every such version can be sent, and no other.
- Until the doors open, you can send to any neighbor who has no letter, whether or not you've explained anything. They get the version that you chose, and sending another letter, guessing or holding the memorial doesn't change it.

These are only tested:
- Her scripts turn into the right keys, which are compared with a plain typist's at every keystroke.
- The editor, the preview and the mail show that text, also after a reload. Page tests can't tell one space from several, and look at line breaks only in the preview.
- Winding or playing never moves the pipe, its dates or the buttons, on any screen from 360×640 up, or at 844×390. Seven screens are tried. Where the draft and its explanation don't both fit, they scroll, and on a phone that's held sideways the controls go beside them.

The build checks that the words which a script erases or moves to are on the page just once. As it runs, the page checks that a draft is never wound to a moment that it doesn't have.

### What the neighbors read and say

These are proved:
- A passage counts just when all of its highlighted words are in the letter, as whole words. A retraction after it doesn't cancel it.
- Nobody reads a letter or a record unless you brought it, or a neighbor who had read it showed it to them, and nobody reads it twice. Neighbors show things just when the tables in story/habits.stet call for it, and finish doing so that day, before your next move.
- Nobody reacts to a passage, quotes it or answers a record before they have read it. Each reaction comes once, as soon as they have read all the passages that it's about.
- Each neighbor's speech or empty chair is the first in their table that fits what they have read and whether they're coming.
- No letter or visit changes who had read what, on which day, who showed it to them or how they took it. Nor does it change a word of an earlier reply, or what that says about coming.

These are only tested:
- Older letters go round first.
- Who reads what, on which day, how warm everyone feels and who comes all match a plain model. It runs on all 65,520 choices of which passages to send to whom, with no visits and in every order that matters. It also runs on every game of up to two letters and two visits, and on random weeks.
- The replies and speeches are written from those reactions and picks, and everyone has a speech or an empty chair. For every two letters with no visits, they match a recording word for word.
- Everyone answers each passage in their own letter, and says so if they had already been shown it. They don't weigh the rest of a letter, though they notice if their own ends in the middle of a sentence.
- Every message shows its day. It says so if its writer's mind about coming is different after the whole message than before it.
- No reply, speech or chair speaks of a passage or a record that its author may not have read, or borrows from such a passage. Nor does one read as if unaware of a record that its author had seen.
- Nobody claims more time with a letter or a record than Mail's dates allow. A reply has had no night to think, and nor has the memorial after Saturday's letters.

### Visits

The week begins on Monday, October 13. Letters still go on Saturday, and opening the doors skips to that day. story/exhibits.stet has what each record does to each neighbor's warmth, and the passage or fact that some of them need.

These are proved:
- A visit shows a record that you've found to the neighbor whose draft it changed. They must have had their own letter, and must not have seen that record.
- A visit takes the rest of the day, and a letter takes no time. So there's at most one visit a day, from Monday to Friday, and none once the doors are open.
- A record that can move a neighbor counts once, as soon as they have seen it and know whatever else it needs, in either order.
- Whoever has been moved by records has one of them picked to mention at the memorial, and nobody else has one.

These are only tested:
- Each of the 19 changes of mind offers a visit of its own, and nothing gives away one that hasn't been found. It's offered under the explanation, and in Neighbors, where each neighbor's visits unfold to say what the records are about.
- No visit that the rules allow is refused, and if one can't be made, the page says why. The desk shows the right day.
- Neighbors counts the found records that each neighbor has yet to see from anybody, and says when none is left. The ones that they've seen still unfold.
- Of a record and what it needs, the reply to whichever comes second joins the two.
- The record that's picked is mentioned. It's the one that pulled hardest toward coming for a guest, and toward staying away for an empty chair. A speech or a chair that the mention would go back on is reworded.

### Taking things back

Each reply to one of your own letters or visits has "Take this back…". That removes the reply and the messages that were under "Latest" with it, and the week is as if that one thing had never been done.

It's refused while something later depends on it. That's checked on every call, by replaying the week without it, so all the other rules still hold afterward.
- A letter stays while its neighbor has been visited. It also stays if, without it, a later message would go, read differently or say something else about coming, or a new one would turn up.
- A visit stays while there's any later letter or visit, since those are dated after it.

Given that check, these are proved:
- Every other message stays word for word and on its day, and you lose no other letter, visit or explanation. The reader forgets what they read, and a visit gives back its day.
- The page takes something back only after a yes, and a refusal changes nothing.
- Once the doors are open, the only way back is to choose again. That takes back every letter and visit, so that it's Monday again, and keeps the explanations.

These are only tested:
- It's refused only when the rest of the mail would change, and the page says what to take back first. Until the doors are open, the last letter or visit can always go.
- The neighbor can then be sent any version, or the visit is offered again.

### Saves and tabs

The game is saved in the browser, and shared by its tabs. A save holds the explanations, letters and visits and their order, and the rest is worked out from those. It has each letter's moment and never its text, so the five drafts that can be sent are final, key for key. Tests pin every version of them.

These are proved:
- The rules for visits hold for any save that opens. One that's been edited to hold a visit that wasn't found can't be read.
- Opening the doors and choosing again each name a week, and change nothing if the save is on another. Choosing again begins a week with a higher number, and never wipes one whose doors haven't been opened.

These are only tested:
- Replaying a save brings back the same mail, with each visit in its place among the letters. What's taken back stays so, after a reload and in every tab.
- "Choose again…" and "Leave the rest unsent?" name the week in which they were asked. So once another tab has chosen again, a yes changes nothing, and the page says so.
- The same goes for "Take this back…" once another tab has taken that thing back, even if the same version has been sent since, or the same visit made.
- Older saves open whole, and one from before there were visits opens on Monday.
- A save that can't be read gives way to a new game, and the page says so until that's dismissed. Its text stays where it is, so a reload gets the notice again, until the new game is first saved and it moves to "progress.unread".

### Dates

The dates in the drafts, the invoices and the calendar always agree, because all three take them from one table of events.

These are proved:
- Each day of the calendar has just the events of that date and her sittings on it, and each job leads to its own invoice.
- Invoice numbers run in order of date. A draft's sittings do too, and each is within the week after the event that caused it, and before her death.

These are only tested:
- The dates, weekdays, months and spans of time inside the prose agree with the table. story/chronology.tests lists each one, or marks it as off the calendar, and fails on a new phrase that has any of its words for time, days, nights or sleep.
- Every event, invoice and sitting is printed with its own date, and the calendar's grid is right. The calendar lists the sittings of just the files that you can see.

## The code

| In site/src | What it has |
|-|-|
| story/ | The people, the dates and the prose, mostly as tables |
| rules/ | Editing histories, letters, the town, the memorial and the save, with no vars or views |
| state/ | The saved game, the windows, and where each draft and book is open |
| views/ | The windows and drawings, with their style sheets |
| *.tests | The page tests, by subject, whose shared steps are in player.tests |

The story and the tests give the plot away. The spec functions and the tests' plain models repeat the rules on purpose, so that one slip can't change both.

The page uses Stet's look, icons, tabs, dialogs, tooltips and toasts, and extra/data_table for the invoices. These parts were left:
- extra/diff_view works out the difference between two texts. Here the real keystrokes are known, and are shown one at a time.
- extra/undo goes back through copies of a value, latest first and in one tab. Here an earlier thing can go while later ones stay.
- extra/panes tiles the screen, and a desktop's windows overlap.
- extra/data_table isn't used for the month, whose squares aren't rows of records.
- The menus and shortcuts widgets have nothing to hold, since every command is a button in plain sight.

## Spoilers

**The rest of this page gives away the story.** Play first, if you mean to.

"The confession" is the passage "The joint that let go was mine", and "the blame" is "the boy is to blame". A neighbor has "the truth" once they have read the confession, in anybody's letter, or seen the March 12 invoice. The invoice isn't the confession, which still moves someone who has seen it.

These are proved:
- June never shows Teo a letter with Dot's love or the boat in it. Walt never shows Mrs. Pym that he took the oil money or that it was repaid. Mrs. Pym never shows Walt that Dot listened to her play. Only the whole passage is kept secret, so a letter that stops one key short of it can be shown.
- Once Mrs. Pym has the truth, she shows nobody a letter that has the blame without the confession.
- The only records that travel are the March 12 invoice, from Teo to Mrs. Pym, and the April 8 invoice, from Teo to Walt.
- Every job at the diner is on a Tuesday, one of them is on the day of the scan, and the diagnosis comes 140 days after the checkup.

These are only tested:
- Two secrets do travel. Mrs. Pym shows June the letter with the piano, along with Dot's listening. If Dot tells Walt to own up, Teo takes that letter on to Mrs. Pym, oil money and all. Otherwise no secret reaches, through somebody else, the person that it's kept from.
- Mrs. Pym still answers her own letter once she has the truth, others still show her theirs, and a letter with both the blame and the confession still travels.
- What counts is what she had read when she would have shown the blame, so the order of sending can change who comes. A copy that went out before she knew keeps its replies and its effect. If she's waiting to compare letters with Walt, she shows him hers before a confession in his can reach her.
- Teo does take each of those invoices on, unless the other has seen it. They reply even if they've had no letter.
- Nobody writes or speaks as if unaware of Dot's love or her bad joint after reading of it, or writes so of the oil money.

Three things may look like slips, and are meant. Walt may be surprised that she knew of the money, even after reading about the oil. Teo may doubt himself after reading about the oil, since her word on that isn't proof to him. June and Mrs. Pym may quote the price of an invoice's parts.

# The Plumber's Unsent Drafts

Your aunt Dot fixed every pipe in Pell's Ferry, and never finished a letter. This is her computer, with five drafts on it and every key that she pressed.

- **Drafts.** Drag the valve along the pipe to wind a letter back and forth. The arrow keys turn it one keystroke at a time, and Play lets you watch her write.
- **Calendar and Invoices.** She changed her mind 19 times. Find the record that explains each one.
- **Send** each neighbor one version. It can be any that ever existed, even half a sentence or the blank page.
- **Mail and Neighbors.** They reply, show each other their letters, and decide whether to come.
- **Memorial.** Hear what they say, and then choose again if you like. All five chairs can be filled.

Progress is kept in the browser. The page is written in Stet, whose pages are experimental, and has been tried only in Chromium. It needs Node 22.15 or later.

    stet run --watch    # serves it at http://127.0.0.1:8080
    stet prove          # proves the claims
    stet test           # runs the tests
    stet release        # writes the site to site/dist

## Where the brief was silent

- A version is the page after any keystroke, and not just after a finished edit.
- A passage counts once all of its highlighted words are in the letter. The neighbors don't weigh the rest, though they notice where their own letter breaks off.
- News travels at once, so the order of sending doesn't change who comes.
- Explaining her changes of mind gives hints, and is never needed in order to send a version.

## The rules that it keeps

The proofs are about calls that return, and none covers what a view draws. Page tests read that back.

**Every version you send matches her draft at that moment, character for character.**
- Proved: a letter's text is what you get by pressing that draft's keys one at a time on a blank page, up to the chosen moment. There's a letter for every moment of the draft, and for no other.
- Only tested: turning her scripts into those keys; that the editor, the preview and the mail show that text; and that the moment you chose is the one that's delivered and comes back after a reload. A save holds the moment, and never the text.

**Recipients respond only to passages they received or were shown by someone else.**
- Proved: nobody reads a letter unless it was sent to them, or shown by someone who had already read it. Each reaction and each memorial speech lists the passages that it's about, and is used only if their exact words are in letters that its author had read by then.
- Only tested: that every reaction that's due does come, and just once; who shows what to whom; and who decides to attend.
- Neither: that the prose of a reply keeps to the passages that it lists. That was checked by reading it.

**Dates in the drafts, invoices and calendar always agree.** One table dates every event, and all three take their dates from it.
- Proved: a day of the calendar has just the events of that date, and each invoice is found from its own event. Invoice numbers run in order of date. A draft's sittings do too, and none is before the event that caused it, or after her death.
- Only tested: the dates as they're printed, including those inside her sentences, and the calendar's grid.

## The code

| In site/src | What it has |
|-|-|
| story/ | The people, the dates and the prose, mostly as tables. It's all spoilers. |
| rules/ | Editing histories, letters, the town and the memorial, with no vars or views |
| state/ | The saved game, the windows, and where each draft is wound to |
| views/ | The windows and drawings, each with its style sheet |

It uses Stet's look, icons, tabs, dialogs, tooltips and toasts, and extra/data_table for the invoices. These parts were left:
- extra/diff_view works out the difference between two texts. Here the real keystrokes are known, and are shown one at a time.
- extra/panes tiles the screen, and a desktop's windows overlap.
- extra/data_table isn't used for the month, whose squares aren't rows of records.
- The menus and shortcuts widgets have nothing to hold, since every command is a button in plain sight.

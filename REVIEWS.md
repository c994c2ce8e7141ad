# Reviews

One bug below is still open: in dark high contrast, the key to the highlighting can't be read. The other bugs have been fixed. Of the owner's questions, the unreadable save and Dr. Rao's sleep have been fixed too, and the rest are settled with no change.

## 2027-01-08, at f4d77c6

### What I tried
- Taking back every letter and visit of 4,000 random weeks, 37,975 in all, against a new game without that one thing. Each went just when the other messages read the same, and then the mail and speeches matched. Each refusal named a later thing whose mail would change.
- What the author of each reply and speech can know by then, over 30,000 random weeks, read against the prose. Also every version that passes for ending in a whole sentence.
- In Chromium: questions left open in a second tab, double clicks, reloads, full storage, saves that were cut short or edited, dark mode, and screens from 390×700 to 1366×768. All five gauges fit, and the five ticks kept to one row. Other time zones and languages changed no date that I read.

I found nothing wrong with taking back one letter or visit, and no proved rule that fails.

### Bugs, worst first
A draft is given by the day of its sitting, as she left it then.

**1. "Choose again…", left open in one tab, wipes the next week played in another.**
- Input: with all 19 changes of mind explained, hold the memorial, go to its end in two tabs, and press "Choose again…" in both. Confirm in the first. There, send June's February 14 and Teo's March 14, and visit June with May 24. Now press "Take them back" in the second.
- Right: nothing changes, and the page says so, as it does for "Take this back…". The week that it asked about has already gone, and the new one has had no memorial to choose again from. README.md said that "a question left open in another tab takes nothing that was done since".
- Seen: both letters, the visit and all five messages are lost for good, with no notice. It's Monday, with Mail empty.
- "Leave the rest unsent?" does the like. Leave it open in one tab. In another, hold the memorial, choose again and send a letter. "Begin" in the first then opens the doors on the new week, so that nothing more can be sent or taken back.

**2. Teo asks which letter is the lie after he has read her confession.**
- Input: send Mrs. Pym's January 29, Walt's June 26 and Teo's July 23. Or send Teo's July 23, and then Mrs. Pym's March 19 stopped just after "The joint that let go was mine."
- Right: he knows that "the boy is to blame" is the lie, as he does once he has seen the March 12 invoice ("at least number 11 tells me which is the lie"). README.md rules out a reply that's written as if unaware of her bad joint.
- Seen: having answered "The joint that let go was mine", he writes "so i get the nice one and the lady with the lawyer gets that one. which was she lying in". His next paragraph speaks of the confession again.

**3. The button on the notice that a save failed is blank.**
- Input: send a letter while the browser's storage is full (`set_storage_full(true)`), and take a screenshot.
- Right: "Your changes couldn't be saved on this device." has a button that reads "Dismiss".
- Seen: the notice shows, but its button is an empty white box.

### For the owner to decide
- **Most early letters can't be taken back alone.** README.md gives the rule, and the page keeps it. In 4,000 random games of five letters and no visits, the first was refused 95% of the time, the second 79%, the third 58% and the fourth 30%. After Mrs. Pym's January 29, Walt's June 26, Teo's July 23, June's September 26 and Dr. Rao's August 21, changing the first means taking back all five. A wasted day likewise costs everything after it. The ticket set out to spare the player that.
- **A save that can't be read starts a new game with no notice.** I cut one short, and the page opened at 0 of 19 explained. The old text is kept under "progress.unread" at the next save, but nothing tells the player.
- **A secret that's one key short isn't a secret.** Send Walt's April 8 stopped at "You took the Grange's oil mone", and send Mrs. Pym a letter. He shows her his at the committee, and she finds "nothing in it to alter my opinion". That follows from the rule that only whole passages count.
- **Walt is surprised twice.** Send Teo's April 9, and Walt answers "Walt Brandvold let the oil run dry" with "IT IS TRUE". Then send Walt's April 8, and he writes "SO SHE KNEW. AND NOW YOU DO." The money is news, so this may be meant, but the line is reworded once he has seen the April 8 invoice.

## 2027-01-08, at 5f468fd

A second look at the same code, in places that the review above didn't go. Its three bugs haven't been fixed, and aren't repeated here.

### What I tried
All of it was in Chromium, with mouse, touch and key events, on the development build or the release.
- Winding all five drafts through all 4,739 moments. Each is one character from the last, and the preview matches the editor, spaces and line breaks included.
- Explaining all 19 changes of mind from the calendar and invoices on a phone, and searching and sorting the invoices.
- Screens from 320×568 to 2560×1440, with phones held sideways. Dragging a window into each corner, moving about by keyboard, and high contrast.
- Where Mail scrolls to through a full week, the five gauges over 60 random weeks at 1366×768, blocked storage, and going Back to the page after another tab has changed the save.
- The times and sums in the replies and speeches, against the day on which each is given and the invoice that it speaks of.

I found no lost data, no panic, and no proved rule that fails.

### Bugs, worst first
A draft is given by the day of its sitting, as she left it then.

**1. On a phone, the winding buttons jump from under the finger, and the next tap winds the draft somewhere else.**
- Input: on a touch screen 390×700, with Teo's March 14 explained, open teo.txt and tap "Jan 31". Tap "Next edit", wait a second, and tap the same spot again.
- Right: the draft goes on by two edits, and is still in March 14. Stepping through a draft is the game's main move, and nothing was scrolled.
- Seen: the first tap goes to key 292, and the pipe and buttons drop 63 pixels. The second lands on the pipe and goes to key 821, July 23, past the confession and two whole sittings.
- Play does the like from "Jan 31". A tap where Pause was winds from about key 275 to key 469.
- It needs no explanation at 360×640, where the second tap in a new game hits "Jul 23". It also happens at 390×664, 375×667 and 844×390, with the sitting explained. It didn't at 390×750 or 1280×600.

**2. The memorial speaks of days having passed since a letter that came that same day.**
- Input: with all 19 changes of mind explained, send June's May 26, and visit her with March 25, May 24, June 17 and September 23. Send Walt's February 6, and visit him with May 6. It's now Saturday. Send Dr. Rao's July 8 and Teo's April 9, and hold the memorial.
- Right: nobody has had more than a few hours with those two letters. README.md says that letters still go on Saturday, and Mail dates all that came of them Saturday, October 18.
- Seen: June, who learned of the skipped scan that day, says "I have been going back and forth about that all week." Walt, who was serving a customer that day and wrote "I HAVE CLOSED EARLY", has "The blinds at the hardware store have been down for days."

**3. From the end of the memorial, pressing Enter on "Back" goes back once, and then forward.**
- Input: hold the memorial and go to its end. Move to "Back" with Shift+Tab, and press Enter three times, a second apart.
- Right: Dr. Rao, Walt, and then Mrs. Pym. The focus stays on the button that's being pressed.
- Seen: the first press shows Dr. Rao, and moves the focus to "Next". The second returns to the end. The third presses "There's one more file", which closes the memorial.

**4. In dark high contrast, the key to the highlighting can't be read.**
- Input: open the page with forced colors and a dark scheme, and look above the draft.
- Right: the key reads "just typed", "just erased" and "will be noticed". The last is all that the page says of what a highlight means.
- Seen: the last is a black bar between two yellow lines. The highlighted passages themselves can be read.

### For the owner to decide
- **Teo's chair forgets the oil.** Send just Teo's April 9. He reads that no joint holds without heat, and takes the letter to Walt. His chair still says "He still thinks that he flooded this hall." That line is reworded once he has seen the April 8 invoice, but not for the letter. README.md's test of who knows about the oil covers what people write, and leaves out the memorial.
- **Dr. Rao sleeps on a letter within the day.** Send her July 8 on Monday. Her reply is dated Monday, and says that she read it between patients and "slept nine hours". story/chronology.tests marks that as off the calendar.
- **Two neighbors quote an invoice's parts as its price.** June's "Fifteen cents, and she's marked it paid in full" is of an invoice for $38.15. Mrs. Pym's "Twenty-four hundred dollars, never billed" is of one for $2,476.00.

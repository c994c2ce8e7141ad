# Reviews

## 2027-01-08, at f4d77c6

### What I tried
- Taking back every letter and visit of 4,000 random weeks, 37,975 in all, against a new game without that one thing. Each went just when the other messages read the same, and then the mail and speeches matched. Each refusal named a later thing whose mail would change.
- What the author of each reply and speech can know by then, over 30,000 random weeks, read against the prose. Also every version that passes for ending in a whole sentence.
- In Chromium: questions left open in a second tab, double clicks, reloads, full storage, saves that were cut short or edited, dark mode, and screens from 390×700 to 1366×768. All five gauges fit, and the five ticks kept to one row. Other time zones and languages changed no date that I read.

I found nothing wrong with taking back one letter or visit, and no proved rule that fails.

### Bugs, worst first
A draft is given by the day of its sitting, as she left it then.

**1. "Choose again…", left open in one tab, wipes the next week played in another.**
- Input: with all 19 changes of mind explained, hold the memorial, go to its end in two tabs, and press "Choose again…" in both. Confirm in the first. There, send June's February 14 and Teo's March 14, and visit June with May 24. Now press "Take them back" in the second.
- Right: nothing changes, and the page says so, as it does for "Take this back…". The week that it asked about has already gone, and the new one has had no memorial to choose again from. README.md said that "a question left open in another tab takes nothing that was done since".
- Seen: both letters, the visit and all five messages are lost for good, with no notice. It's Monday, with Mail empty.
- "Leave the rest unsent?" does the like. Leave it open in one tab. In another, hold the memorial, choose again and send a letter. "Begin" in the first then opens the doors on the new week, so that nothing more can be sent or taken back.

**2. Teo asks which letter is the lie after he has read her confession.**
- Input: send Mrs. Pym's January 29, Walt's June 26 and Teo's July 23. Or send Teo's July 23, and then Mrs. Pym's March 19 stopped just after "The joint that let go was mine."
- Right: he knows that "the boy is to blame" is the lie, as he does once he has seen the March 12 invoice ("at least number 11 tells me which is the lie"). README.md rules out a reply that's written as if unaware of her bad joint.
- Seen: having answered "The joint that let go was mine", he writes "so i get the nice one and the lady with the lawyer gets that one. which was she lying in". His next paragraph speaks of the confession again.

**3. The button on the notice that a save failed is blank.**
- Input: send a letter while the browser's storage is full (`set_storage_full(true)`), and take a screenshot.
- Right: "Your changes couldn't be saved on this device." has a button that reads "Dismiss".
- Seen: the notice shows, but its button is an empty white box.

### For the owner to decide
- **Most early letters can't be taken back alone.** README.md gives the rule, and the page keeps it. In 4,000 random games of five letters and no visits, the first was refused 95% of the time, the second 79%, the third 58% and the fourth 30%. After Mrs. Pym's January 29, Walt's June 26, Teo's July 23, June's September 26 and Dr. Rao's August 21, changing the first means taking back all five. A wasted day likewise costs everything after it. The ticket set out to spare the player that.
- **A save that can't be read starts a new game with no notice.** I cut one short, and the page opened at 0 of 19 explained. The old text is kept under "progress.unread" at the next save, but nothing tells the player.
- **A secret that's one key short isn't a secret.** Send Walt's April 8 stopped at "You took the Grange's oil mone", and send Mrs. Pym a letter. He shows her his at the committee, and she finds "nothing in it to alter my opinion". That follows from the rule that only whole passages count.
- **Walt is surprised twice.** Send Teo's April 9, and Walt answers "Walt Brandvold let the oil run dry" with "IT IS TRUE". Then send Walt's April 8, and he writes "SO SHE KNEW. AND NOW YOU DO." The money is news, so this may be meant, but the line is reworded once he has seen the April 8 invoice.

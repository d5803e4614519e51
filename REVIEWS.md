# Reviews

## January 8, 2027, at 8b0ce86

Two bugs, both in how the page draws a stage's name. I found no wrong stage, lost data, leak or panic.

The examples start from `set_up_two_lifetimes` in src/scenes/budget.tests. It's March 1, Dana has confirmed all eight facts of Ann's deal, and Eli none. The deal is Committed, and slips to Chosen on March 7 and to Qualified on March 12.

### Bugs

**1. A move's arrow points the wrong way between two stages with Hebrew names.**
- Input: rename Chosen to `נבחר` and Committed to `התחייבות סופית`, and look at Risk in Chromium.
- Right answer: under "From and to" in "Ask again soon", the arrow points at the one-word name, which is where the deal will slip to (rule 20).
- What it did: it drew the one-word name on the left, then →, then the two-word name. So the slip reads as a rise from Chosen to Committed. The entry for the slip in the deal's history is reversed in the same way. A move to "Unconfirmed" is drawn correctly, so one screen has arrows that mean opposite things. The text is in the right order, and only a picture shows this.

**2. A stage's name with one long word is drawn over the next stage.** This one is only about looks.
- Input: rename Chosen to `Vertragsverhandlungen`, which has 21 of the 30 characters allowed, and open the deal at a width of 360.
- Right answer: each stage's name and rung can be read apart from its neighbor's.
- What it did: the name and its rung ran over the start of the last stage's. With ten stages, names with a 26-letter word were unreadable at a width of 1280 too, and ran off the screen.

### For the owner to decide

I saw each of these. None breaks a written rule, but each could mislead someone.

1. **"What if" can make a deal look safer than it is.** All four stages read "Rests on the key contact". Press Eli's "What if", and they turn solid and read "Reached", though they still rest on Dana alone. If Eli has confirmed everything too, "What if" again reads "Reached", while his really leaving gives "Rests on the key contact". Should it show the risk that would be left?
2. **A stage that a deal held last week can still read "Not reached".** On March 15, the last three stages read "Lost to expiry". Mark Dana as having left, and they read "Not reached", beside a history that has the deal at Committed until March 7. NOTES.md says so, for a stage that's lost to both causes, but it's the contradiction that the ticket complained of.
3. **Closing a deal for a while keeps its slips out of its history.** Ann closes it as lost on March 6, and reopens it on March 13. It's then Qualified, but the last move in its history is to Committed. NOTES.md says so. Should the entry for reopening give the move?
4. **A withdrawal doesn't say which confirmation went.** Dana has confirmed "We know who signs" on February 10 and March 1, and Ann withdraws the first. The entry reads "withdrew Dana's confirmation of …", as it would for the second. No entry has a confirmation's day or note, so those can't be seen again, though the dialog says "Its history will keep a record". "Still holds" makes such repeats common.

Two gaps that you've already accepted are as README.md says. A manager handed a deal to a second account of their own, and won it from there. And after the clock had run ahead to March 30 and come back to March 2, a signing date that was confirmed that day had already expired.

### What I tried

- **The built server:** "Still holds" from a visitor, another rep, a manager and an admin, sent twice, and sent eight times at once. Days at both ends of the calendar, repeated ticks, and odd characters in names and notes. Inviting and deleting accounts that exist. A kill and a restart, also with ADMIN_EMAIL set to a rep's or an invited person's address.
- **Size:** 1,000 deals with a year of monthly calls, or 182,000 confirmations. Listing them took 0.11 s, changing a lifetime 0.14 s and restarting 0.4 s, in 130 MB. "Still holds" with 1,000 short facts and no note took 0.5 s, on a deal with 2,000 confirmations.
- **The page:** a filled-in dialog through a reload, Back, two minutes offline and lost replies, and while someone else renames its contact, marks them as gone, closes the deal or reorders the stages. The earliest time zone and one of the latest, on the day of a slip. Reordering and removing stages under a deal, and a restart with the clock put back. Odd values and lifetimes, the table's filter, a phone's width, and 1,800 random steps.

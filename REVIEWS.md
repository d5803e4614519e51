# Reviews

The five bugs below have since been fixed, and so has the first review's first question, about "What if".

## January 8, 2027, at 8b0ce86

Two bugs, both in how the page draws a stage's name. I found no wrong stage, lost data, leak or panic.

The examples start from `set_up_two_lifetimes` in src/scenes/budget.tests. It's March 1, Dana has confirmed all eight facts of Ann's deal, and Eli none. The deal is Committed, and slips to Chosen on March 7 and to Qualified on March 12.

### Bugs

**1. A move's arrow points the wrong way between two stages with Hebrew names.**
- Input: rename Chosen to `נבחר` and Committed to `התחייבות סופית`, and look at Risk in Chromium.
- Right answer: under "From and to" in "Ask again soon", the arrow points at the one-word name, which is where the deal will slip to (rule 20).
- What it did: it drew the one-word name on the left, then →, then the two-word name. So the slip reads as a rise from Chosen to Committed. The entry for the slip in the deal's history is reversed in the same way. A move to "Unconfirmed" is drawn correctly, so one screen has arrows that mean opposite things. The text is in the right order, and only a picture shows this.

**2. A stage's name with one long word is drawn over the next stage.** This one is only about looks.
- Input: rename Chosen to `Vertragsverhandlungen`, which has 21 of the 30 characters allowed, and open the deal at a width of 360.
- Right answer: each stage's name and rung can be read apart from its neighbor's.
- What it did: the name and its rung ran over the start of the last stage's. With ten stages, names with a 26-letter word were unreadable at a width of 1280 too, and ran off the screen.

### For the owner to decide

I saw each of these. None breaks a written rule, but each could mislead someone.

1. **"What if" can make a deal look safer than it is.** All four stages read "Rests on the key contact". Press Eli's "What if", and they turn solid and read "Reached", though they still rest on Dana alone. If Eli has confirmed everything too, "What if" again reads "Reached", while his really leaving gives "Rests on the key contact". Should it show the risk that would be left?
2. **A stage that a deal held last week can still read "Not reached".** On March 15, the last three stages read "Lost to expiry". Mark Dana as having left, and they read "Not reached", beside a history that has the deal at Committed until March 7. NOTES.md says so, for a stage that's lost to both causes, but it's the contradiction that the ticket complained of.
3. **Closing a deal for a while keeps its slips out of its history.** Ann closes it as lost on March 6, and reopens it on March 13. It's then Qualified, but the last move in its history is to Committed. NOTES.md says so. Should the entry for reopening give the move?
4. **A withdrawal doesn't say which confirmation went.** Dana has confirmed "We know who signs" on February 10 and March 1, and Ann withdraws the first. The entry reads "withdrew Dana's confirmation of …", as it would for the second. No entry has a confirmation's day or note, so those can't be seen again, though the dialog says "Its history will keep a record". "Still holds" makes such repeats common.

Two gaps that you've already accepted are as README.md says. A manager handed a deal to a second account of their own, and won it from there. And after the clock had run ahead to March 30 and come back to March 2, a signing date that was confirmed that day had already expired.

### What I tried

- **The built server:** "Still holds" from a visitor, another rep, a manager and an admin, sent twice, and sent eight times at once. Days at both ends of the calendar, repeated ticks, and odd characters in names and notes. Inviting and deleting accounts that exist. A kill and a restart, also with ADMIN_EMAIL set to a rep's or an invited person's address.
- **Size:** 1,000 deals with a year of monthly calls, or 182,000 confirmations. Listing them took 0.11 s, changing a lifetime 0.14 s and restarting 0.4 s, in 130 MB. "Still holds" with 1,000 short facts and no note took 0.5 s, on a deal with 2,000 confirmations.
- **The page:** a filled-in dialog through a reload, Back, two minutes offline and lost replies, and while someone else renames its contact, marks them as gone, closes the deal or reorders the stages. The earliest time zone and one of the latest, on the day of a slip. Reordering and removing stages under a deal, and a restart with the clock put back. Odd values and lifetimes, the table's filter, a phone's width, and 1,800 random steps.

## January 8, 2027, at 553610e

A second look at the same code, where the review above didn't go. Three more bugs, all in the page. I found no wrong stage, lost data or leak. The two bugs above are still open, and the examples start from the same scene unless they say otherwise.

### Bugs

**1. A link in a note hides that fact's buttons, so the rep can't press them.**
- Input: Ann saves Dana's "Still holds" as it opens, with the note `https://docs.example.com/document/d/1BxiMVs0XRA5nFMdKvBdBZjgmUUqptlbs74OgvE2upms/edit`. The field asks for "What they said, and where". A single confirmation with that note does the same.
- Right answer: the whole note can be read, and Ann can still add and withdraw confirmations of that fact. The ticket says that these "show, expire and can be withdrawn one by one, like any others".
- What it did: in Chromium at a width of 1280, the fact's "Who else?" was pushed out of its card, where it can't be seen, clicked or scrolled to. At 390, so were the end of the link and the button that withdraws that confirmation. Once Dana has left, "Says who?" is out of reach too, even at 1920, so Ann can't record anyone else's word to win the stage back. A note can't be edited, and only a keyboard still works the hidden button.
- At 360, the note `Email from dana.okafor@northwindfreight.example.com` is enough to hide "Who else?".

**2. Risk's chart can draw a smaller sum with a longer bar.**
- Input: there are just two open deals, both Committed. Two contacts have each confirmed all of one, worth $750,000. The other, worth $250,000, rests on one contact. Look at "Value at each stage" at a width of 360, 390 or 768.
- Right answer: under Committed, the bar for "If each deal lost its key contact", which is $750,000, is three quarters as long as today's $1,000,000.
- What it did: it was the longer one, by 176 pixels to 165 at a width of 360. So the picture says that losing the key contacts would add to Committed. At 1280 it was 344 to 385, which shows less than half of the loss. The figures beside the bars are right.

**3. If a deal is won while "What if" is on, its screen says that it would fall.**
- Input: Ann presses Dana's "What if", and then "Close as won" and "Close it". Meg's screen does the same if she has "What if" on when Ann wins the deal.
- Right answer: "This deal was won." NOTES.md says that a won deal stays won if its contacts leave.
- What it did: in that message's place, all four stages read "Lost to a departure", above "Just supposing: without Dana, it would fall to Unconfirmed." That was still there a minute later, and went with "Back to today". The win itself is saved. Closing a deal as lost leaves the supposing there too.

### For the owner to decide

I saw each of these. None breaks a written rule.

1. **Removing a fact hides its confirmations for good, even on a deal that's already won.** Ann wins the deal, and Meg then removes the budget. Dana's confirmation of it, with its day and any note, is still saved but is on no screen. Meg is warned only that the confirmations "will never count again", and the Playbook screen says that a change applies to open deals. Should a won deal keep showing what it was won on?
2. **Renaming a contact puts their oldest confirmations in someone else's mouth.** README.md names this gap. On the data in test/earlier_release.tar.gz, I renamed Dana Okafor to Eli Novak. All eight confirmations of the won deal then named only Eli, and just the history told of it. It matters only if you have data that old.
3. **Search in Deals doesn't quite go by what's shown.** `$120,000` finds nothing, though that's what the row reads. `4` finds the deal, whose row has no 4 in it, but which is at the fourth stage.

One gap that you've already accepted is as README.md says. With Dana listed again as "Dana Okafor" and confirming everything under both names, the deal read "No single departure would set this deal back."

### What I tried

- **Accounts, on the built server:** an invitation's link after it was used, replaced, deleted or disabled. A manager reinviting or deleting an invited admin. Odd addresses, a reset link for someone who was then disabled, other sessions after a change of password, and two admins demoting each other at once.
- **The data folder:** its log cut short, damaged or missing, the folder missing or reached through a link, and a second server on it. It never started with less data without saying so. I couldn't try out/backup, since `stet deploy docker` needs a tool that wasn't installed.
- **The page:** double clicks on Team, Playbook and "Open deal". A dialog inside a dialog, and an open one through a handover, the end of a session, a fact's removal, a slip and a jump back to another deal. Demoting a manager who is on Playbook, reordering stages offline, and removing them all. Notes of 500 emoji or 250 lines, values typed in four other languages' browsers, and long names at three widths.
- **Size, in Chromium:** a deal with 2,000 contacts and 960 confirmations drew in 1.5 s, and saved "Still holds" in 1.9 s. The board drew 5,000 deals of a billion dollars each in 3 s, with the right total.
- **Not counted:** in a scene, waiting 10 or 31 days with a deal's screen open panicked with "The page sent more than 1000 requests with no time passing", while 1 and 29 days didn't. I didn't find the cause, but suspect the simulated clock. Moving the clock 31 days at once was fine, and an idle page in Chromium sent under one request a second.

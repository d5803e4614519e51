# Notes

## Open questions
None.

## Rules that always hold
### Stages
1. A deal reaches a stage only when every fact of that stage, and of all earlier ones, has an unexpired confirmation by a contact who hasn't left. It's always at the furthest such stage.
2. Nobody sets a stage by hand, not even a manager.
3. Every stage requires at least one fact, so a deal gets nowhere without a buyer's word.
4. A departure never moves a deal forward, and a confirmation never moves it back.
5. The fall that's shown for a contact is the fall that happens when they leave, and nobody's is greater than the key contact's.
6. Nobody but its rep closes a deal as won, and only while it's at the last stage.

### Confirmations
7. Only the deal's rep can add or withdraw a confirmation, and only while the deal is open.
8. A new confirmation names a current contact at the deal's own customer, a day that has come, and a fact in the playbook as it's then worded. It holds the contact's name as it was when it was saved, whatever is renamed later.
9. A confirmation is never edited. Several contacts can confirm one fact. A contact can confirm it again for a deal, but only on a later day than all of their confirmations of it there.

### People
10. Only a manager changes the stages, their facts and the facts' lifetimes.
11. A deal starts with the person who opened it. Only a manager can hand it over, and never to themselves.
12. Only a deal's rep and the managers can see it or change it.
13. Only a manager, or a rep who has a deal with a customer, can rename that customer, or see or change its contacts.

| | Rep | Manager | Admin |
|-|-|-|-|
| Read the playbook, its history, and customers' names | Yes | Yes | Yes |
| Open a deal, and so be its rep | Yes | Yes | Yes |
| See or edit a deal, close it as lost, or reopen it | Their own | All | All |
| Add or withdraw a confirmation, or close a deal as won | On their own deals | On their own deals | On their own deals |
| Add contacts, and mark who has left | At their customers | Anywhere | Anywhere |
| Change the playbook, hand deals over, invite and disable reps | No | Yes | Yes |
| Give roles | No | No | Yes |

A visitor sees only the sign-in form.

### Deals and histories
14. A deal keeps its customer. A closed deal's title, value and rep don't change until it's reopened.
15. Each move of an open deal's stage gets an entry in its history. Every deal, open or closed, gets one when its customer is renamed, or one of their contacts is renamed, leaves or comes back.
16. An entry is never rewritten. Unless it's for a slip by time alone, it says who really acted and when. It shows that account's email address beside its name, even if the account is now disabled. Nobody is given a name that a colleague has.
17. Every change to the playbook gets exactly one entry in the playbook's own history, under rule 16, and nothing else gets one. The entry says nothing of any deal.

### Expiry
18. A fact has a lifetime of 1 to 730 whole days, or none. A confirmation expires at 00:00 UTC on its own day plus its fact's present lifetime.
19. An expired confirmation never holds a deal at a stage or lets it be won, and time alone never moves a deal forward.
20. If nothing else changes, a deal slips on just the day, and to just the stage, that it showed.
21. Every slip of an open deal by time alone is in its history exactly once, and is never put down to a person. It's dated at the moment of expiry, and comes before the entry of any later change.

### "Still holds"
22. It changes no other deal, and records nothing for another contact or an unticked fact.
23. A call that's saved has exactly one entry in the deal's history, and one that's refused leaves no trace.

### What's drawn
24. Nothing that anyone types hides a button, covers other words or changes how the words around it read, in a window of 360 pixels or more.
25. The bars in Risk's chart are in proportion to their sums, to within two pixels, at every width. Each figure is in full view.
26. "What if" shows the ladder that those departures would really give, and never shows on a closed deal.
27. In a window of 360 pixels or more, Risk's tables show all that they hold without scrolling sideways. They split no sum, and no word that's at most as wide as "Unconfirmed".

## Other rules
### Decided by the owner
Colleagues may affect each other's deals, if the record shows who did what.

- Any rep may open a deal with any customer, and so read and change its contacts.
- A manager, or any rep at that customer, can undo a departure or rename a contact.
- Managers invite reps, even though such an account could be a second one of their own.
- A change to the playbook applies to every open deal at once.
- There's no limit on what one person saves.
- A deal's key contact is the one whose leaving would drop it the most stages. In a tie it's the one who alone backs more facts, and then the one who was added first. If no single departure would move the deal, nobody is named.
- Contacts belong to the customer, so a departure affects all of its deals, whichever rep has them. Two customers can't be merged, and nor can two contacts.
- Won and lost aren't stages, so closing a deal isn't setting one by hand.
- Anyone can change their own name. A near miss of a colleague's is allowed, such as one with a letter from another alphabet.
- The board isn't paged.
- Putting the server's clock back doesn't undo an expiry.

### The rest
- People join only by invitation. An admin who is added by the settings is called Admin, or Admin 2 and so on if that's taken.
- A deal that has reached no stage is "Unconfirmed". No stage can be called that, "Won" or "Lost".
- A playbook has up to ten stages, no two with the same name.
- An entry in the playbook's history names the stage or fact, with both the old and new words for a renaming or a rewording. Even a change of case or spacing gets one. Changes that an earlier release saved have none.
- A deal's value is in whole US dollars, up to a billion.
- Two names are the same if they differ only in case, spacing or invisible characters, and a name can't consist of those alone. Customers with the same name are one customer. Look-alikes that an earlier release saved stay until they're renamed.
- No two contacts at a customer have the same name, and a contact is never deleted.
- A confirmation still counts after its fact is reworded or its contact is renamed. It then shows the words that were confirmed, or "Recorded under the name …" for as long as today's isn't the same name.
- A day has come once it has begun in any time zone. Days before 2000 are refused as typing mistakes.
- A deal hasn't moved if its stage was only renamed or renumbered. A closed deal's history records no moves, even when it's reopened.
- A handover's entry gives the new rep's address too, unless an earlier release saved it. Reps see addresses only in the histories that they may read.
- A deal's history doesn't tell of a change to its title, or to a contact's job.
- A customer is renamed from one of its open deals.
- A deal is never deleted. A closed one can be reopened, at whatever stage its confirmations then give.
- A win's entry names the stage that it was won at, as it was then called, unless an earlier release saved it.
- A won deal stays won if its contacts leave or its confirmations expire afterward.

### About what's drawn
- A word that's too long for its place breaks across lines. Only the user's own name, in the bar along the top, is cut short instead.
- A move is drawn with where it starts on the left, and its arrow pointing at where it ends, whatever the stages are called. Where it doesn't fit on one line in Risk's tables, the arrow and where it ends go below.
- In a window under about 860 pixels wide, Risk's tables list each deal as they do on a phone, and are sorted with "Sort by".
- A text may have invisible characters that set the direction of writing, such as U+202E. They're saved, but left out where it's drawn, in old entries too. So is any accent after the fourth on one letter. A field, and the message about someone else's edit of it, show the text as it was typed.
- "Just supposing" names the key contact that the deal would then have, if any. The list of contacts goes on telling of today.
- Closing a deal ends the supposing on every screen that shows it, even one that's hidden or offline, and reopening doesn't bring it back.

### About expiry
- A fact starts with no lifetime, and keeps its lifetime when it's reworded. Changing one is a change to the playbook, so the moves that it causes are in the manager's name.
- A confirmation that has already expired can be recorded. A change of lifetime doesn't stop one that a rep is filling in.
- "Ask again" is on a current contact's latest confirmation of a fact, whether or not the fact has a lifetime. Their earlier ones stay in view, less prominent. "Who else?" and "Says who?" offer a contact again once their word has expired.
- A contact is one person's word, however often they've confirmed a fact. One whose word has expired isn't counted.
- The facts behind a slip are those in the deal's reached stages that stopped standing on that day. Its entry has the stages' names and the facts' words as they were then.
- An expiry that moves nothing gets no entry, and nor does one while the deal is closed, even when it's reopened.
- A slip is "soon" if it's at most 14 days after today in UTC. It's then on the deal's card and in "Ask again soon", which is soonest first, and then by greater value.
- Whom to ask again about a fact is the current contact whose word on it lasts longest. In a tie it's the contact who was added first.
- "Had nobody left" leaves out expired confirmations, and "had nothing expired" leaves out contacts who have left. So a deal that would need both to be further on shows neither.
- A stage that the deal would have reached had nothing expired reads "Lost to expiry", on every ladder. "Lost to a departure" wins where both apply, and a stage that would need both reads "Not reached".

### About "Still holds"
- The rep of an open deal has it beside each current contact who has confirmed, on that deal, a fact that's still in the playbook.
- It lists those facts once each, in the playbook's order and in today's words, whether expired or not. Those that have a lifetime when it opens start ticked. One that has been reworded since they last confirmed it also shows the words that they confirmed.
- Saving gives each ticked fact an ordinary confirmation, all with one day and one note. The entry names the contact and those facts in the playbook's order, with the deal's move from start to end.
- A call is saved whole or not at all. It's refused if nothing is ticked, or if any ticked fact would break rule 8 or 9, as when that contact has already confirmed it on that day or a later one. It's also refused if they no longer have a confirmation of a ticked fact there. The dialog then says why, and stays filled in.

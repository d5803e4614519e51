# Notes

## Open questions
None.

## Rules that always hold
### Stages
1. A deal is always at the furthest stage for which every fact, of that stage and all earlier ones, has an unexpired confirmation by a contact who hasn't left. Nobody sets a stage by hand, not even a manager.
2. Every stage requires at least one fact, so a deal gets nowhere without a buyer's word.
3. A fact has a lifetime of 1 to 730 whole days, or none. A confirmation expires at 00:00 UTC on its own day plus its fact's present lifetime.
4. Neither a departure nor time alone ever moves a deal forward, even if the server's clock is put back. A confirmation never moves it back.
5. The fall that's shown for a contact is the fall that happens when they leave, and nobody's is greater than the key contact's. If nothing else changes, a deal slips on just the day, and to just the stage, that it showed.
6. "What if" shows the ladder that those departures would really give. It never shows on a closed deal: closing ends it on every screen, even one that's hidden or offline, and reopening doesn't bring it back.
7. A deal is won only from the last stage. It keeps its customer, and once it's closed, its title, value, rep and confirmations don't change until it's reopened.

### Confirmations
8. A new confirmation names a current contact at the deal's own customer, a day that has come, and a fact in the playbook as it's then worded. It holds the contact's name as it was when it was saved, whatever is renamed later.
9. A confirmation is never edited. Several contacts can confirm one fact. A contact can confirm it again for a deal, but only on a later day than all of their confirmations of it there.
10. A "Still holds" call is saved whole, with exactly one entry in the deal's history, or it's refused and leaves no trace. It changes no other deal, and records nothing for another contact or an unticked fact.

### People
11. People may do only what this table gives them, and a visitor sees only the sign-in form.

| | Rep | Manager | Admin |
|-|-|-|-|
| Read the playbook, its history, and customers' names | Yes | Yes | Yes |
| Open a deal with any customer, and so be its rep | Yes | Yes | Yes |
| See or edit a deal, close it as lost, or reopen it | Their own | All | All |
| Add or withdraw a confirmation, or close a deal as won | On their own deals | On their own deals | On their own deals |
| Rename a customer, or see, add or change its contacts, including who has left or come back | Where they have a deal | Anywhere | Anywhere |
| Change the stages, their facts and the facts' lifetimes | No | Yes | Yes |
| Hand a deal over, but never to themselves | No | Yes | Yes |
| Invite and disable reps | No | Yes | Yes |
| Give roles | No | No | Yes |

12. Nobody is given a name that a colleague has.

### Histories
13. Each move of an open deal's stage is in its history. A slip by time alone is there exactly once, and is never put down to a person. It's dated at the moment of expiry, and comes before the entry of any later change.
14. Every deal, open or closed, gets an entry when its customer is renamed, or one of their contacts is renamed, leaves or comes back.
15. Every change to the playbook gets exactly one entry in the playbook's own history, and nothing else gets one. The entry says nothing of any deal.
16. An entry in either history is never rewritten. Unless it's for a slip by time alone, it says who really acted and when. It shows that account's email address beside its name, even if the account is now disabled.

### What's drawn, in any window of 360 pixels or more
17. Nothing that anyone types hides a button, covers other words or changes how the words around it read.
18. The bars in Risk's chart are in proportion to their sums, to within two pixels, and each figure is in full view.
19. Risk's tables show all that they hold without scrolling sideways. They split no sum, and no word that's at most as wide as "Unconfirmed".

## Other rules
### People and names
- People join only by invitation. An admin who is added by the settings is called Admin, or Admin 2 and so on if that's taken.
- Two names are the same if they differ only in case, spacing or invisible characters, and a name can't consist of those alone. A near miss is allowed, such as one with a letter from another alphabet. Look-alikes that an earlier release saved stay until they're renamed.
- Customers with the same name are one customer, and no two contacts at a customer have the same name. Two customers can't be merged, and nor can two contacts.
- A customer is renamed from one of its open deals.

### The playbook
- It has up to ten stages, no two with the same name. A deal that has reached none is "Unconfirmed", and no stage can be called that, "Won" or "Lost".
- A change to it applies to every open deal at once. The moves that it causes are in the manager's name, even if only a lifetime has changed.
- A fact starts with no lifetime, and keeps its lifetime when it's reworded.

### Deals
- A deal's value is in whole US dollars, up to a billion.
- Won and lost aren't stages. A won deal stays won if its contacts leave or its confirmations expire afterward. A closed deal reopens at whatever stage its confirmations then give.
- A tie for key contact goes to whoever alone backs more facts, and then to whoever was added first.
- "Had nobody left" leaves out expired confirmations, and "had nothing expired" leaves out contacts who have left. On every ladder, a stage that the first would give reads "Lost to a departure", and one that only the second would give reads "Lost to expiry". A stage that would need both reads "Not reached".
- "What if" names the key contact that the deal would then have, if any. The list of contacts goes on telling of today.
- A slip that's soon, counting from today in UTC, is on the deal's card and in "Ask again soon". That list is soonest first, and then by greater value. A tie for whom to ask goes to the contact who was added first.

### Confirmations
- A day has come once it has begun in any time zone. Days before 2000 are refused as typing mistakes.
- A confirmation that has already expired can be recorded. A change of lifetime doesn't stop one that a rep is filling in.
- A confirmation still counts after its fact is reworded or its contact is renamed. It then shows the words that were confirmed, or "Recorded under the name …" for as long as today's isn't the same name.
- A contact is one person's word, however often they've confirmed a fact. One whose word has expired isn't counted, and "Who else?" and "Says who?" offer them again.
- "Ask again" is on a current contact's latest confirmation of a fact, whether or not the fact has a lifetime. Their earlier ones stay in view, less prominent.

### "Still holds"
- The rep of an open deal has it beside each current contact who has confirmed, on that deal, a fact that's still in the playbook.
- It lists those facts once each, in the playbook's order and in today's words, whether expired or not. Those that have a lifetime when it opens start ticked. One that has been reworded since they last confirmed it also shows the words that they confirmed.
- Its entry names the contact and the ticked facts in the playbook's order, with the deal's move from start to end.
- It's refused if nothing is ticked, if any ticked fact would break rule 8 or 9, or if the contact no longer has a confirmation of one there. The dialog then says why, and stays filled in.

### Histories
- A deal hasn't moved if its stage was only renamed or renumbered. An expiry that moves nothing gets no entry. Moves and slips while a deal is closed get none either, even when it's reopened.
- A deal's history doesn't tell of a change to its title, or to a contact's job.
- A slip's entry has the stages' names and the facts' words as they were then.
- A win's entry names the stage that it was won at, as it was then called, and a handover's gives the new rep's address. Those that an earlier release saved don't.
- Reps see addresses only in the histories that they may read.
- An entry in the playbook's history names the stage or fact, with both the old and new words for a renaming or a rewording. Even a change of case or spacing gets one.

### What's drawn
- A word that's too long for its place breaks across lines. Only the user's own name, in the bar along the top, is cut short instead.
- A move is drawn with where it starts on the left, and its arrow pointing at where it ends, whatever the stages are called. Where it doesn't fit on one line in Risk's tables, the arrow and where it ends go below.
- In a window under about 860 pixels wide, Risk's tables list each deal as they do on a phone, and are sorted with "Sort by".
- A text may have invisible characters that set the direction of writing, such as U+202E. They're saved, but left out where it's drawn, in old entries too. So is any accent after the fourth on one letter. A field, and the message about someone else's edit of it, show the text as it was typed.

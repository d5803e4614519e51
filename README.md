# Says Who

Says Who is a web app for a sales team that wants to know how far along its deals really are. Nobody sets a deal's stage. A manager lists the facts that each stage requires, such as a budget or a signing date, and reps record which buyer confirmed each one. A deal is wherever those confirmations put it, and it slips back when the buyers leave or their word expires.

## Your first deal

You need `stet` and a browser. Start the server from this folder, and it will save its data in data/.

    ADMIN_EMAIL=you@example.com ADMIN_PASSWORD=choose-a-long-one stet run

1. Open http://127.0.0.1:8080, and sign in with that address and password.
2. Go to **Playbook**, and press **Use the suggested stages**. There are now four stages, and the first, Qualified, requires two facts.
3. Go to **Pipeline**, and press **New deal**. Enter `Northwind` as the customer, `Fleet tracking` as what they'd buy and `120000` as the value, and press **Open deal**. Its screen says "No stage yet. Qualified needs 2 more facts confirmed."
4. Press **Add contact**, enter the name `Dana`, and press **Add**.
5. Press **Says who?** beside "They agree that they have the need", choose Dana, and press **Record it**. Do the same for "Someone there owns the problem". The deal is now at Qualified, and warns "If Dana left, it would fall 1 stage, to Unconfirmed."
6. Open the **⋯** menu beside Dana, choose **They've left**, and press **Mark as left**. The deal slips back, and says "Set back 1 stage. Had nobody left, this deal would be at Qualified." Its history shows the move, Qualified → Unconfirmed.

To bring in your colleagues, invite them from **Team**. With no mail settings, each invitation's link is printed in the terminal. Admins give roles, and can demote or disable each other. The server also starts with no settings at all, but nobody can sign in until it has an admin.

## Finding your way around

- **Pipeline** is a board of the open deals, with what each needs next.
- **A deal's screen** shows who said what, when the deal will slip, and its history. "What if" shows where it would be if a contact left. "Still holds" records one contact's word again on several facts at once.
- **Risk** ranks the deals by how far they'd fall without their key contact, who is the one whose leaving would drop a deal furthest. It also lists whom to ask again soon.
- **Deals** is a table of the open and closed deals, which you can search.
- **Playbook** has the stages, their facts and the facts' lifetimes, and the history of their changes.

A manager can give a fact a lifetime of 1 to 730 days. **A confirmation expires at 00:00 UTC on its own day plus its fact's present lifetime,** wherever its reader is. So with 30 days, one dated February 10, 2027 counts through March 11 in UTC. A fact with no lifetime never expires.

Each entry in a history shows the email address of the account that acted, since anyone can change their name. A slip by time alone names nobody.

[NOTES.md](NOTES.md) has the rest of the rules, including who may do what, and [AGENTS.md](AGENTS.md) is for whoever changes the code.

## Limits

- **Nothing limits what one person saves,** and nothing is deleted. Each renaming of a contact adds an entry to all of that customer's deals, so with 1,000 deals there, a script filled a 1 GB server in 640 calls. It then refuses what people add until it has more memory. Invite only people whom you trust.
- **Confirmations from before names were kept never show "Recorded under the name …".** If their contact is renamed, they show only the new name, and only the deal's history tells of it.
- **Keep the server's clock right.** An expiry isn't undone when the clock is put back. So if it runs ahead while any fact has a lifetime, deals stay as they'd be on that later day until it comes, or until you restore a backup.
- **Removing a fact hides its confirmations, even on a deal that's been won.** They're still saved, with their days and notes, but no screen shows them.
- **A withdrawal's entry doesn't say which day's confirmation went.** If a contact has confirmed a fact twice, it reads the same for either, and the withdrawn day and note can't be seen again.
- **Search in Deals misses a value that's typed with its "$", and matches a stage's number.** So `120,000` finds a deal that `$120,000` doesn't, and `4` finds the open deals at the fourth stage.
- In a window about 770 to 800 pixels wide, the table on Deals may scroll sideways by a little if it has a very large sum.
- The playbook's history starts empty on data from before it was kept. An earlier release refuses data that this one has added to, as by giving a fact a lifetime, so back it up before you upgrade.

## What's proved, and what's only tested

What's proved holds for any playbook, any confirmations, any saved data and every change that the server can save. What's only tested holds in the cases that the tests try. To check both, run `stet prove --thorough` and `stet test --thorough --scripts`. The tests need Node 22.15 or later, Chromium and Python 3.

Many of the proofs are of the store's rules, which say what can't be saved (src/state.stet, src/rules.stet and src/moves.stet). Those rules are checked on each save too, apart from the three that say when a deal gets an entry or a slip. That the right people's changes do go through, and save what was asked for, is only tested.

### Where the proofs stop

- They end at what a query returns. Sending it, and all that the page does with it, is only tested.
- They say nothing of a request that panics, which saves nothing.
- They take the word of Stet's libraries for what the store does, for who is signed in, and for which day a moment falls on.
- They're about accounts and rows, and not people. One person may have two accounts, or be listed under two names. A manager who invites a second account of their own can hand it a deal, and confirm and win it from there. The history then shows that account's address, which they chose.
- The rules about changes don't cover rows that another release saved.

### Stages and departures

These are proved (share/standing.stet, src/pipeline.stet, src/dossier.stet and src/contacts.stet):

- A deal is at the furthest stage for which that stage and all earlier ones are fully confirmed by current contacts, whose word hasn't expired.
- A departure never moves a deal forward, and a confirmation never moves it back. A deal has no stage once everyone who confirmed anything on it has left.
- Nobody's departure would drop a deal further than its key contact's. It has no key contact only if no single departure would move it.
- A deal's evidence is exactly its saved confirmations and its customer's current contacts. None is lost, and none is made up. src/evidence.stet says what the saved rows mean.
- The server sends the stage that this evidence gives on that day. It's also right about the facts that the deal needs next, where it would be had nobody left or had nothing expired, and how far it would fall without its key contact.
- When a contact is marked as gone, each of that customer's deals falls just as far as was worked out beforehand, and no other deal moves. Editing a contact's name or job changes nothing about who has left.

These are only tested:

- The server agrees with two plain models on generated stories. One follows a single deal (src/pipeline.tests). In the other, a team shares a customer, changes the playbook, and hands over, closes and reopens deals, while days pass (src/stories/).
- The right contact wins a tie for key contact.
- A ladder says the right thing of each stage, such as "Lost to expiry".
- "What if" shows the ladder and the key contact that those departures then really give, and ends when the deal is closed, even on a screen that missed the closing (src/scenes/what_if.tests).

### Expiry

These are proved (share/standing.stet, share/slips.stet, src/pipeline.stet and src/passing_time.stet):

- A deal would be just where it is without its expired confirmations, and a later day never moves it forward.
- If nothing else changes, an open deal slips on just the day, and to just the stage, that the server warns of. With no warning, it stays where it is. A slip counts as "soon" if it's at most 14 days away, and not otherwise.
- The facts behind a deal's next slip are just those in its reached stages that no longer stand on that day. The one to ask again about a fact is a current contact whose word on it lasts longest.
- When an open deal slips by time alone, the next change saves that once, with its day and its move, after the deal's earlier entries. Nothing else is saved as such a slip, and it names nobody.
- Putting the clock back doesn't undo an expiry, once any change has been saved since that expiry.

These are only tested:

- A history shows each slip once, in its place and dated at midnight in UTC, even before it has been saved. The server saves them at midnight if nobody acts.
- The facts that a slip's entry names, and the facts and contacts that are sent with a warning, are the ones that were worked out.
- The right contact wins a tie for whom to ask.

### Confirmations

These are proved (src/rules.stet and src/confirmations.stet):

- Only a deal's rep adds or withdraws its confirmations, and only while it's open.
- A new confirmation names a current contact at that customer, and a fact in the playbook as it's then worded. It holds that contact's name as it then is. Its day is later than all of that contact's others of that fact on that deal, and it's never edited.
- A "Still holds" call that's saved adds a confirmation of each fact that it was sent, with that contact, day and note, and one entry in that deal's history. It changes nothing else, apart from saving the slips that were already due, as any change does. A call that's refused changes nothing at all.

These are only tested:

- "Still holds" lists, ticks and sends the right facts. It refuses one that has been reworded, or that the contact hasn't confirmed on that deal.
- A confirmation shows the name that it was recorded under when it should.
- The right days are accepted, and the others are refused.

### Who may see and do what

These are proved (src/access.stet, src/state.stet and src/rules.stet):

- The pipeline has all of a rep's own deals and no others, and a manager's has every deal. Only a deal's rep and the managers are sent its dossier, which is the data behind its screen. The compiler checks that only `access.find_deal`, the store's rules, the saving of slips and `history.mark` can get the right to read a deal.
- Only its rep or a manager edits, closes or reopens a deal. Another rep can still move its stage, by marking that one of the customer's contacts has left or come back.
- A deal is closed as won only by its rep, and only from the last stage as it stands that day. It keeps its customer, and once it's closed, its title, value and rep stay as they are until it has been reopened.
- Only a manager changes the playbook or hands a deal over, and never to themselves.
- Only a manager, or a rep who has a deal with a customer, renames that customer or changes its contacts. But any rep can open a deal with any customer.
- No deal, customer or contact is removed.

These aren't proved, but are checked on each save:

- Only a manager sets someone else's name.
- Nobody is given a name that a colleague has.
- No two customers' names differ only in case or outer spaces.

These are only tested:

- A deal is listed only once, with the right names, value and status. Its dossier lists the right contacts, confirmations and entries.
- No reply tells a rep what's been confirmed in another rep's deal, or shows them the contacts of a customer that they have no deal with.
- A rep isn't told the address of someone who is only in other reps' histories.
- The right names are accepted, and the right ones count as the same.

### Histories

These are proved (src/state.stet and src/moves.stet):

- Each move that a change makes to an open deal's stage gets an entry in its history, which says from where to where. That leaves out moves while it's closed, even if it's then reopened.
- Every deal, open or closed, gets an entry when its customer is renamed, or one of their contacts is renamed, leaves or comes back.
- The playbook's history gains exactly one entry when the playbook changes, and none otherwise.
- Apart from slips by time alone, each new entry in a deal's history or the playbook's has the account that acted and the time. No entry or slip is edited or removed.

These are only tested:

- A deal gets an entry when it's opened, handed over, repriced, closed or reopened. So does a single confirmation or a withdrawal that doesn't move it.
- An entry has the right words, including the stage of a win and a new rep's address. No person's entry tells of a move that they didn't make, and none in the playbook's history tells of a deal.
- The name and address beside an entry are those of the account that's saved in it.

### The page

All of this is only tested, and its layout is measured in Chromium alone.

- The page's figures match ones that were worked out by hand (src/scenes/), and the first deal above goes as it's described (src/scenes/first_deal.tests).
- The bars in Risk's chart are in proportion, for generated deals and widths (src/scenes/chart.tests).
- With long words in everything that can be typed, the screens and dialogs fit windows of 360, 800 and 1280 pixels (src/scenes/long_words.tests).
- Risk's tables don't scroll sideways, cut anything off or split an everyday word or a sum, for generated playbooks and deals, at widths from 360 to 1920 pixels (test/risk_tables.py).
- Hebrew, Arabic, invisible characters and piles of accents don't turn other words around or cover them (test/typed_text.py).

### Failures, upgrades and size

All of this is only tested, or measured by hand.

- The app copes with out-of-date screens, two people acting at once, lost replies, crashes, restarts and a clock that's put back.
- Data that the two previous releases saved opens with its deals and entries as they were (test/before_expiry.py and test/before_playbook_history.py).
- A key contact, a slip and whom to ask are found promptly among 50,000 people.
- The built server and a manager's pages work with 1,000 deals. The tests check the figures and not the speed. Measured by hand, the server lists them in 0.04 s, or 0.05 s if every fact has a lifetime. It does that every 2 seconds for each visible page that shows them, so as to follow the clock. Saving 800 slips at once takes about 0.01 s. In Chromium with no GPU, the board first draws in about 2 s, and Risk and Deals in under half a second. The board draws every card, and more deals haven't been tried. A history is sent whole, which takes 0.1 s for a playbook with 20,000 entries.
- "Still holds" works with 200 facts (test/large_call.py). Its time grows with the ticked facts times the deal's confirmations, and other changes wait for it. Measured by hand on a deal with about 3,000 confirmations, eight facts take under 0.1 s, 200 take 1 s, and 1,000 take 8 s.

## Stet's parts

The page uses the starter's look, data_table, sortable, dialog, menus, combobox, toasts, tooltips, avatar and icons. The board doesn't use sortable, since dragging a card would be setting a stage by hand. A deal's screen doesn't use tabs, so that its facts stay in view during "What if". Team is the starter's list, and the short choices of a contact or a rep are plain selects. "Still holds" has plain tick boxes and not MultiSelect, so that every fact stays in view.

## Putting it online
Stet's pages are experimental, and `stet doc KNOWN.pages` lists their known bugs.

For a hosting service, run `stet release --verify --target x86_64-linux-gnu` and then `stet deploy docker`, which adds a Dockerfile and out/backup. Ship everything in out/, and give it these settings. `stet doc DEPLOY BACKUPS` has the rest.
- HOST=0.0.0.0 serves other machines, and PORT is 8080 by default. HOSTS lists the names that people call it by, separated by commas, such as notes.example.com or a router's nas.lan or nas.fritz.box. The server refuses any other, apart from an address or a local name such as localhost.
- STET_BEHIND_PROXY=https says that a proxy in front of it handles TLS. With no proxy, as on a local network, set it to `none`. Passwords and cookies then travel unencrypted.
- DATA is the folder that it saves in, which has to be on a disk that lasts. After the first start, set DATA_THERE=1, so that it won't start empty if that disk is missing. Back it up with `out/backup --from FOLDER --to NEW_FOLDER`, and never with cp.
- ADMIN_EMAIL and ADMIN_PASSWORD add an admin. Use an address that's yours, since its mail can reset the password. If no admin can sign in, a new address adds another.
- SMTP is the mail relay's HOST:PORT, and SMTP_LOGIN is user:password@HOST if it needs a login. MAIL_FROM is the sender's address, and SITE_URL is where a mail's links lead.

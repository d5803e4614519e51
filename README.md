# Says Who

A sales pipeline in which nobody sets a stage. A manager lists the facts that each stage requires, and reps record which buyer confirmed each one. A deal is wherever those confirmations put it, and slips back when the buyers leave. [NOTES.md](NOTES.md) has the rules.

- **Pipeline** is a board of the open deals, with what each needs next.
- **A deal** shows who said what, what would happen if any of them left, and its history.
- **Risk** ranks the deals by how far they'd fall without their key contact.
- **Playbook** has the stages and their facts.

## Starting it

    ADMIN_EMAIL=you@example.com ADMIN_PASSWORD=choose-a-long-one stet run

Open http://127.0.0.1:8080 and sign in. Write the playbook, or take the suggested one, and invite people from Team. With no mail settings, each invitation's link is printed in the terminal. The server also starts with no settings at all, but nobody can sign in until it has an admin. Admins give roles, and can demote or disable each other.

To check it, run `stet prove --thorough` and `stet test --thorough --scripts`. The tests need Node 22.15 or later, Chromium and Python 3.

## What's proved

For any playbook and any confirmations (share/standing.stet):

- A deal is at the furthest stage for which that stage and all earlier ones are fully confirmed by current contacts.
- A departure never moves a deal forward, and a confirmation never moves it back. A deal whose witnesses have all gone has no stage.
- Nobody's departure would drop a deal further than its key contact's. It has no key contact only if no single departure would move it.

Someone who is marked as gone, or is at another customer, is proved never to be read from the store as a current contact. The rest of gathering a deal's evidence, and showing the answer, is only tested.

For every change that the server can save (src/state.stet and src/rules.stet):

- Only a deal's rep adds or withdraws its confirmations, and only while it's open.
- A new confirmation names a current contact at that customer, and is never edited. Nor is an entry in a deal's history.
- Only a manager changes the playbook or hands a deal over, and never to themselves.
- Only its rep or a manager changes a deal. Only a manager or a rep with a deal there changes a customer's contacts.

Those say what can't be saved. That the right people's changes do go through is only tested.

The function through which queries get a deal is proved to open it for its rep and for managers, and for nobody else (src/access.stet). The compiler checks that only that function, the store's rules and `history.mark` can get the right to read a deal.

## What's only tested

- A deal is won only from the last stage. That's also checked on every save.
- The server agrees with a plain model of the brief, on generated stories of confirmations and departures.
- No reply tells a rep what's been confirmed in another rep's deal.
- What the history says, which days are accepted, and who wins a tie for key contact.
- Out-of-date screens, two people acting at once, lost replies, crashes and restarts.
- The page, whose figures are compared with ones worked out by hand in src/scenes/.
- The built server, with 1,000 deals. A manager's page loads every deal at once, and more haven't been tried.

## Stet's parts

The page uses the starter's look, data_table, sortable, dialog, menus, combobox, toasts, tooltips, avatar and icons. The board doesn't use sortable, since dragging a card would be setting a stage by hand. A deal's screen doesn't use tabs, so that its facts stay in view while you suppose that a contact has left. Team is the starter's list, and the short choices of a contact or a rep are plain selects.

## Putting it online
Stet's pages are experimental, and `stet doc KNOWN.pages` lists their known bugs.

For a hosting service, run `stet release --verify --target x86_64-linux-gnu` and then `stet deploy docker`, which adds a Dockerfile and out/backup. Ship everything in out/, and give it these settings. `stet doc DEPLOY BACKUPS` has the rest.
- HOST=0.0.0.0 serves other machines, and PORT is 8080 by default. HOSTS lists the names that people call it by, separated by commas, such as notes.example.com or a router's nas.lan or nas.fritz.box. The server refuses any other, apart from an address or a local name such as localhost.
- STET_BEHIND_PROXY=https says that a proxy in front of it handles TLS. With no proxy, as on a local network, set it to `none`. Passwords and cookies then travel unencrypted.
- DATA is the folder that it saves in, which has to be on a disk that lasts. After the first start, set DATA_THERE=1, so that it won't start empty if that disk is missing. Back it up with `out/backup --from FOLDER --to NEW_FOLDER`, and never with cp.
- ADMIN_EMAIL and ADMIN_PASSWORD add an admin. Use an address that's yours, since its mail can reset the password. If no admin can sign in, a new address adds another.
- SMTP is the mail relay's HOST:PORT, and SMTP_LOGIN is user:password@HOST if it needs a login. MAIL_FROM is the sender's address, and SITE_URL is where a mail's links lead.

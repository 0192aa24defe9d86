# Prototype Post

A lending planner for scarce prototype boards, which volunteers mail straight to one another. A member asks for some working days with a board, and is quoted the place in its journey that adds the least travel. Their desk then says who is next, where to mail it and when, and they get an email when it's time. [NOTES.md](NOTES.md) has the rules and the open questions.

    ADMIN_EMAIL=you@example.com ADMIN_PASSWORD=… stet run --watch

Open http://127.0.0.1:8081 and sign in. Add regions under Shipping, save your address, and list a board. Anyone can then join, with a code that's mailed to them, which `stet run` prints. Under People, admins appoint stewards, and can demote or disable each other. `stet test` runs the tests. Both commands need Node 22.15 or later.

Start reading at src/board.stet, then src/journey.stet and src/planner.stet. src/state.stet and src/board_rules.stet have the rules for every change, and src/access.stet says who may see and do what. The page is in site/.

## What's proved
For every mutation:
- A board is with one holder or in one shipment. Only its holder can send it, and only to whoever is next. Only the recipient can receive it.
- On the day that a board is reported received, all of the loan's working days are still to come.
- Nobody but its holder can shorten a loan that's running. A waiting loan keeps its days, and only its borrower or a steward can cancel it.
- Only stewards list, edit or retire boards, or change shipping days. No line of a logbook is changed or removed.

For the planner:
- A forecast gives each trip its shipping days, and each loan all of its working days after the board arrives.
- A place is open exactly when it keeps the asker's date, pushes nobody past their date or their 30 days, and passes no parcel that's being packed. Of the open places, it picks the one with the least added travel.

## What's only tested
- What those proofs rest on: which weekdays are working days, which day it is in a time zone, when packing begins, and the sum of a journey's travel. The planner is also compared with a slow model.
- That booking uses the planner's choice, that extra days keep to the same limits, and that delays are added up toward the 30 days.
- That an address reaches only the person who is mailing to it. The compiler checks that just two functions can read one.
- That nobody edits another's details, and that no booking passes a parcel that's being packed. These are also checked on every change.
- Email, accounts, and everything on the page.

## Ready-made parts
The page uses Stet's look, data_table, dialog, menus, toasts, tooltips, combobox, avatar and icons. It leaves out sortable, since the planner orders a line and people don't, and tabs, since a quote is best read beside its journey. There's no part for a timeline, so that's drawn by hand.

## Putting it online
Stet's pages are experimental, and `stet doc KNOWN.pages` lists their known bugs.

For a hosting service, run `stet release --verify --target x86_64-linux-gnu` and then `stet deploy docker`, which adds a Dockerfile and out/backup. Ship everything in out/, and give it these settings. `stet doc DEPLOY BACKUPS` has the rest.
- HOST=0.0.0.0 serves other machines, and PORT is 8080 by default. HOSTS lists the names that people call it by, separated by commas, such as notes.example.com or a router's nas.lan or nas.fritz.box. The server refuses any other, apart from an address or a local name such as localhost.
- STET_BEHIND_PROXY=https says that a proxy in front of it handles TLS. With no proxy, as on a local network, set it to `none`. Passwords and cookies then travel unencrypted.
- DATA is the folder that it saves in, which has to be on a disk that lasts. After the first start, set DATA_THERE=1, so that it won't start empty if that disk is missing. Back it up with `out/backup --from FOLDER --to NEW_FOLDER`, and never with cp.
- ADMIN_EMAIL and ADMIN_PASSWORD add an admin. Use an address that's yours, since its mail can reset the password. If no admin can sign in, a new address adds another.
- SMTP is the mail relay's HOST:PORT, and SMTP_LOGIN is user:password@HOST if it needs a login. MAIL_FROM is the sender's address, and SITE_URL is where a mail's links lead.

# Prototype Post

A lending planner for scarce prototype boards, which volunteers mail straight to one another. A member asks for some working days with a board, and is quoted the place in its journey that adds the least travel. They can change that number of days until it's mailed to them, and keep their place. Their desk says who is next, where to mail it and when, and they get an email when it's time, or if they'll miss their date to finish by. A board that's overdue or late is chased by email, and listed on the stewards' desks. A steward can mark it missing, and a parcel that comes back can be returned to its sender, and either way the line is kept. [NOTES.md](NOTES.md) has the rules and the open questions.

    ADMIN_EMAIL=you@example.com ADMIN_PASSWORD=… stet run --watch

Open http://127.0.0.1:8081 and sign in. Add regions under Shipping, save your address, and list a board. Anyone can then join, with a code that's mailed to them, which `stet run` prints. Under People, admins appoint stewards, and can demote or disable each other. `stet test` runs the tests. Both commands need Node 22.15 or later.

Start reading at src/board.stet, then src/journey.stet and src/planner.stet. src/state.stet, src/board_rules.stet and src/delay_rules.stet have the rules for every change, and src/access.stet says who may see and do what. The page is in site/.

## Two limits
- **A canceled shortcut can make room for more than 30 days of delay.** Canceling a stop that was a shortcut can make a loan end later, and adds nothing to its count of delays. A later cancellation, or a loan ahead that takes fewer days, still gives back all that the loan gains, so its count can fall further than its last day has. Two members who kept doing that could delay someone by more than 30 days. It needs shipping days with a shortcut, and it never lets a request pass a date to finish by.
- **A borrower can cancel while their parcel is at the counter.** They may cancel until it's marked sent, and the holder is emailed. After that the shipment can't be recorded, so the page asks holders to mark it sent just as they hand it over.

## What's proved
For every mutation and job, including any that's added later (src/state.stet):
- A board is with one holder or in one shipment. Only its holder can send it, only to whoever is next, and only once it's time to pack. Only the recipient can receive it. Apart from asking and answering about a return, only the sender can edit a shipment, and only its tracking number, except that one that's brought back from retirement follows its recipient's region.
- The only other way for a board to change hands is a return to its sender. They have to have said that it's back, and someone else has to agree, who is its recipient or a steward. Only such a person can decline. Retiring the board drops the question, and it can't be asked of a retired one. A sender who awaits an answer isn't in line.
- After a return the sender has no working days, and the day after their last is today by their calendar. The loan is at the head of the line just as it was, unless its borrower is disabled, when it's gone. The rest of the line is untouched, with its counts of delays.
- Only a steward marks a board missing, and not a retired one. It stays so until a steward says that it's found, or it changes hands or is retired, and each of those ends it. Marking it missing or found changes no loan, no place in line and no holder's last day, though the holder's days go on passing. Meanwhile they can't add any.
- A loan is mailed with the days that it had in line, and on the day that the board is reported received, exactly those are still to come. A change of days that succeeds has saved the number that was given (src/amendments.stet).
- Nobody but its holder can shorten a loan that's running. Only its borrower can change a waiting loan's days, and that changes nobody's place, none of its other terms, and nobody else's days. Otherwise it keeps all its terms, and only its borrower or a steward can cancel it. A change that cancels a loan can't add another, or alter another's terms.
- Loans in line keep their order, and no new one passes a parcel that's being packed.
- Apart from a return, a member can only put themselves in line. Nobody is in line twice, or for a board that's with them or in the mail to them. A new board has a holder and an empty line.
- Nobody joins the line for a board that's missing, or whose holder or recipient is disabled, or adds days in that line, though a return puts its loan back. That quotes are refused too, and what the page says, are only tested.
- A journey is planned from the regions where its holder or recipient and its borrowers live. A board that the first release left with a wrong region isn't held to that until it's right again.
- A new loan is saved at the place with the fewest shipping days in all, among those where it fits, and a tie goes to the later place. It fits where it keeps its own date, pushes nobody past their date or their 30 days, and passes no parcel that's being packed.
- When a new loan, or someone else's extra days as holder or in line, delay a waiting loan, just that delay is added to its count, the count is at most 30, and the loan still ends by its date. When a cancellation, another borrower's taking fewer days or a holder's finishing early brings it forward, just those days come off its count, down to zero. Nothing else changes the count, not even a change to its own days. A waiting loan that's given more days then ends by its own date. Late mail, a late holder and a change of route aren't limited.
- Only stewards list, edit or retire boards, or change shipping days. Only a member sets their own region, time zone and address. No saved line of a logbook is changed or removed, and each new one has its author's name and the time.

All but the least travel are also checked on every change. Rows that an earlier release saved are checked, at the start, for one loan each and for gaps in the shipping days.

For the planner (src/planner.stet and src/journey.stet):
- A forecast gives each trip its shipping days, and each loan all of its working days after the board arrives.
- It finds a place whenever one fits, and always for a loan that has no date to finish by.

For chasing (src/board.stet and src/chasing.stet):
- A holder is never overdue while nobody is in line, or before the day after their last has passed.
- The chase that's due is the latest of days 3, 10, 17 and so on that a board has reached. Counting those days and sending the mail are only tested.

For addresses (src/privacy.stet):
- The compiler checks that only four exports can look inside an address: the desk, marking a board sent, and reading and saving one's own details. It also checks that no export in another file calls them, and that each other export in their own three files reads no address, by any route. That takes a claim on each such export, and src/privacy.tests fails if one is added without it.
- None of their replies or refusals depends on my address, unless the caller is me, has a board in the mail to me, or holds one that goes to me next and is due in the mail within two days. A retired board shows no address.
- Neither of the two that write copies an address to another table.

These proofs are about calls that return, so they say nothing of panics or timing. They trust Stet's store and its sign-in. For addresses, they also leave out:
- Whether every export beside a reader has its claim. The test finds those by reading the three files' text, and knows of no other file, so a reader that's added elsewhere has to be added to it.
- What the four readers put in an email or the server's log. The email is tested, and the log isn't.
- What the page or a person does with an address that they're rightly shown, such as typing it into a remark.

## What's only tested
- What the proofs rest on: which day it is for a board, reading the saved regions and a board into a plan, and whether a board is held up or a member is disabled (`State.today_for`, `State.plan_for`, `is_held_up` and `is_disabled`). The rules and the mutations share those.
- That a fair request, change of days, return or mark of "missing" is accepted, and that a holder is shown the right address when it's time. A server that refused them all would keep the rules above, so src/runs.tests compares drawn runs of calls with a model.
- That booking and at once canceling leaves a board just as it was, which is tried on drawn lines and shipping days.
- A parcel's dates, which `Board.send` is proved to work out from the day that it's given.
- That a quote shows the planner's choice. Booking checks on every call that it gives the offer that the member saw. The planner is also compared with a slow model.
- That the logbook shows each line as it was saved, and records each change of days, going missing, being found and each step of a return.
- That saving the same number of days changes nothing, and that a save that comes late doesn't undo a newer one.
- A board's longest loan, the limit of 100 in line, and that a retired board has no line.
- That no email has a postal address or a tracking number in it, and who sees tracking numbers and email addresses.
- That there are shipping days between any two regions, that only a steward sets another's name, and the limit of 20 requests in a day. These are also checked on every change.
- By how many days a board is overdue or late, and what's on the stewards' list and in which order.
- That a loan in line or in the mail is emailed once, within two hours, when it comes to end after its date, and that each chase goes once to the right people. Like any mail, those can arrive twice if the server dies just as the relay takes them.
- Email, accounts, and everything on the page.

## Ready-made parts
The page uses Stet's look, data_table, dialog, menus, toasts, tooltips, combobox, avatar and icons. It leaves out sortable, since the planner orders a line and people don't, and tabs, since a quote is best read beside its journey. There's no part for a timeline, so that's drawn by hand.

## Putting it online
Stet's pages are experimental, and `stet doc KNOWN.pages` lists their known bugs.

For a hosting service, run `stet release --verify --target x86_64-linux-gnu` and then `stet deploy docker`, which adds a Dockerfile and out/backup. Ship everything in out/, and give it these settings. `stet doc DEPLOY BACKUPS` has the rest.
- HOST=0.0.0.0 serves other machines, and PORT is 8080 by default. HOSTS lists the names that people call it by, separated by commas, such as notes.example.com or a router's nas.lan or nas.fritz.box. The server refuses any other, apart from an address or a local name such as localhost.
- STET_BEHIND_PROXY=https says that a proxy in front of it handles TLS. With no proxy, as on a local network, set it to `none`. Passwords and cookies then travel unencrypted.
- DATA is the folder that it saves in, which has to be on a disk that lasts. After the first start, set DATA_THERE=1, so that it won't start empty if that disk is missing. Back it up with `out/backup --from FOLDER --to NEW_FOLDER`, and never with cp.
- ADMIN_EMAIL and ADMIN_PASSWORD add an admin. Use an address that's yours, since its mail can reset the password. If no admin can sign in, a new address adds another.
- SMTP is the mail relay's HOST:PORT, and SMTP_LOGIN is user:password@HOST if it needs a login. MAIL_FROM is the sender's address, and SITE_URL is where a mail's links lead.

On a small host, lower `max_idempotency_keys_per_caller` before you build, by adding it to `store_options` in src/state.stet. The server keeps the reply to each save in memory for a day, and by default keeps up to 100,000 for each account. So one account can make it hold about 300 MB, just by saving its profile over and over.

# Prototype Post

A lending planner for scarce prototype boards, which volunteers mail straight to one another. A member asks for some working days with a board, and is quoted the place in its journey that adds the least travel. They can change that number of days until it's mailed to them, and keep their place. Their desk says who is next, where to mail it and when, and they get an email when it's time, or if they'll miss their date to finish by. A board that's overdue or late is chased by email, and listed on the stewards' desks. A steward can mark it missing, and a parcel that comes back can be returned to its sender, and either way the line is kept. [NOTES.md](NOTES.md) has the rules.

    ADMIN_EMAIL=you@example.com ADMIN_PASSWORD=… stet run --watch

Open http://127.0.0.1:8081 and sign in. Add regions under Shipping, save your address, and list a board. Anyone can then join, with a code that's mailed to them, which `stet run` prints. Under People, admins appoint stewards, and can demote or disable each other. `stet test` runs the tests. Both commands need Node 22.15 or later.

Start reading at src/board.stet, then src/journey.stet and src/planner.stet. src/state.stet, src/board_rules.stet and src/delay_rules.stet have the rules for every change, and src/access.stet says who may see and do what. The page is in site/.

## Limits
**Dates and places in line**
- A waiting loan's dates are forecasts. Late mail, a late holder, a holder's move or new shipping days can make it end later by any amount, even past its date to finish by. None of those is refused, or counts toward the 30 days by which other people's requests may delay it.
- The same goes for a canceled *shortcut*, which is a stop that made the journey quicker than mailing direct. So a member who keeps booking one, taking fewer days and canceling can make room for more than 30 days of delay. A canceled shortcut can also cost someone their date, once another request has used the days that it saved.
- Days that you give up can't always be had back, since someone else may have booked them.
- Nobody checks a date to finish by, so a member can jump the line by making one up, within other people's limits, even to a place with more travel.
- A holder's time zone can make a board less overdue. One who is a day overdue can choose a zone where it's still the mailing day, and then add days, which count as a delay.
- If the first release saved a parcel with its recipient's old region, it's planned from there until they receive it, even after a return.

**Parcels and addresses**
- A borrower can cancel until their parcel is marked sent, even while it's at the counter. The shipment then can't be recorded, and the board is shown with the wrong person, so holders should mark it sent just as they hand it over.
- A holder isn't emailed when the next address changes, and a mailed parcel's card shows the address as it is now.
- A steward who holds a board can read the address of everyone in its line, by canceling their loans in turn.

**Saves and email**
- Only changes of days are checked by counting saves. A late save of any other form can still pass if its value was changed and changed back.
- Email that can't be sent for three days is dropped, and only the server's log says so. Until then, that member's later emails wait behind it. An email can come twice if the server dies just as the relay takes it.

## What's proved
These proofs are about what the server saves and replies. They don't cover the page, so they can't show that what's saved is what you typed. They say nothing of panics or timing, and they trust Stet's store and its sign-in. A waiting loan's dates are forecasts, so late mail, a late holder or a change of route can move them past the limits below.

The first five lists hold for every change that's saved, even by code that's added later (src/state.stet).

**Who has a board**
- A board is with one holder or in one shipment. A new one has a holder, and nobody in line.
- Only its holder can send it, only to whoever is next, and only once it's time to pack. Only the recipient can receive it. The only other way for it to change hands is a return.
- Only its sender can change a parcel's tracking number. Its recipient, their days and its dates can't be edited.

**Returns and missing boards**
- A parcel returns to its sender only when they've said that it's back and a second person agrees. That's its recipient or a steward, and nobody else can decline either.
- A sender can't ask for a return while they're in that board's line, or join the line while they await the answer. They can't ask about a retired board, and retiring one drops the question.
- A return gives the sender no working days, and the board is free to mail that day. The loan goes back to the head of the line just as it was, or ends if its borrower is disabled. The other loans keep their terms and their order.
- Only a steward marks a board missing, and not a retired one. It's missing until a steward says that it's found, or it changes hands or is retired.
- Marking it missing or found changes no loan, no place in line and no holder's last day. The holder's days go on passing, and they can't add any.
- While a board is missing, or its holder or recipient is disabled, nobody joins its line or adds days in it. A return still puts its loan back.

**Your days**
- When you report a board received, you get exactly the working days that your loan had when it was mailed, all after that day. Nobody else can then shorten them.
- No change to a holder's days, such as adding some or saying that they're done, makes the board less overdue.
- Only you can change your waiting loan's days. That changes nobody's place, none of your other terms, and nobody else's days.
- Nobody can change its other terms, and only you or a steward can cancel it.

**Your place in line**
- Only you can put yourself in line, apart from a return. You're never in line twice, or for a board that's with you or on its way to you.
- Loans in line keep their order, and no new one goes ahead of a loan that's being packed for.
- A new loan goes where the journey has the fewest shipping days, among the places where it fits. A tie goes to the later place. It fits where it ends by its own date to finish by, passes no loan that's being packed for, and takes nobody past their date or their 30 days.
- If someone's new loan or extra days delay you, you still end by your date to finish by. The delay is added to your count of delays, which can't pass 30. That count can be lower than your real delay, as "Limits" explains.
- If a cancellation, someone else's taking fewer days or a holder's finishing early brings you forward, those days come off your count, down to zero. Nothing else changes it.
- You're only given more days in line if you'd still end by your own date.
- A journey is planned from the regions where its holder or recipient and its borrowers live. A board that the first release saved with a wrong region is exempt until that's put right.

**Who may change what**
- Only stewards list, edit or retire boards, or change shipping days.
- Nobody else can set your region, time zone or address.
- No line of a logbook is ever changed or removed, and each new one has its author's name and the time.

The server also checks those on every change, all but the least travel. As it starts, it checks that nobody has two loans of one board, and that no shipping days are missing.

**Booking and planning** (src/loans.stet, src/amendments.stet, src/planner.stet and src/journey.stet)
- A booking saves the days, the working week and the date to finish by that the server was sent, and a change of days saves the number that it was sent.
- Every accepted save of a waiting loan's days is counted, even of the same number, and one that comes with an earlier count never changes the days. That the page sends the count that it had when you pressed Save is only tested.
- A forecast gives each trip its shipping days, and each loan all of its working days after the board arrives.
- The planner finds a place whenever one fits, and always for a loan that has no date to finish by.

**Chasing** (src/board.stet and src/chasing.stet)
- A holder is never overdue while nobody is in line, or until the day after their last working day has passed.
- Given how many days a board is behind, the chase that's due is the latest of days 3, 10, 17 and so on.

**Your postal address** (src/privacy.stet)
- Only four of the server's calls can read an address: the desk, marking a board sent, and reading and saving your own details. None of them copies it to another table, leaving aside the outbox of email.
- They give yours away only to you, to someone who has a board in the mail to you, and to a holder when you're next and the board is due in the mail within two days, or overdue. A retired board shows no address.

A holder can bring that day forward by saying that they're done, and a steward who holds a board can cancel loans until you're next. The proofs about addresses also leave out:
- A new call in the same file as one of the four. It has to claim that it reads no address, and only a test, src/privacy.tests, looks for that claim. The test knows of just those three files, so add any other that comes to read an address.
- What the four put in an email or the server's log. The email is tested, and the log isn't.
- What the page or a person does with an address that they're rightly shown, such as typing it into a remark.

## What's only tested
- What the proofs rest on: which day it is for a board, reading the saved regions and a board into a plan, and whether a board is held up or a member is disabled (`State.today_for`, `State.plan_for`, `is_held_up` and `is_disabled`). The rules and the mutations share those.
- That a fair request, change of days, return or mark of "missing" is accepted, and that a holder is shown the right address when it's time. A server that refused them all would keep the rules above, so src/runs.tests compares drawn runs of calls with a model.
- That booking and at once canceling leaves a board just as it was, which is tried on drawn lines and shipping days.
- A parcel's dates, which `Board.send` is proved to work out from the day that it's given.
- That a quote shows the planner's choice, and is refused while the board is held up. Booking checks on every call that it gives the offer that the member saw. The planner is also compared with a slow model.
- That the logbook shows each line as it was saved, and records each change of days, going missing, being found and each step of a return.
- That saving the same number of days is no error and adds no line to the logbook, and that a holder's late change of days is refused. Both are tried on drawn saves from pages that are out of date.
- That no loan is offered or booked while its date is half typed or mistyped, which is tried with real keys in Chromium.
- A board's longest loan, the limit of 100 in line, and that a retired board has no line.
- That no email has a postal address or a tracking number in it, and who sees tracking numbers and email addresses.
- That there are shipping days between any two regions, that only a steward sets another's name, and the limit of 20 requests in a day. These are also checked on every change.
- By how many days a board is overdue or late, and what's on the stewards' list and in which order.
- That a loan in line or in the mail is emailed once, within two hours, when it comes to end after its date, and that each chase goes once to the right people. Like any mail, those can arrive twice if the server dies just as the relay takes them.
- That each member's emails about boards are sent in order, and that a reminder to pack or a warning about a date waits for a disabled member. Those are tried on drawn outages, refusals and restarts.
- The rest of email, accounts, and everything on the page.

## Ready-made parts
The page uses Stet's look, data_table, dialog, menus, toasts, tooltips, combobox, avatar and icons. It leaves out sortable, since the planner orders a line and people don't, and tabs, since a quote is best read beside its journey. There's no part for a timeline, so that's drawn by hand.

## Putting it online
Stet's pages are experimental, and `stet doc KNOWN.pages` lists their known bugs.

For a hosting service, run `stet release --verify --target x86_64-linux-gnu` and then `stet deploy docker`, which adds a Dockerfile and out/backup. Ship everything in out/, and give it these settings. `stet doc DEPLOY BACKUPS` has the rest.
- HOST=0.0.0.0 serves other machines, and PORT is 8080 by default. HOSTS lists the names that people call it by, separated by commas, such as notes.example.com or a router's nas.lan or nas.fritz.box. The server refuses any other, apart from an address or a local name such as localhost.
- STET_BEHIND_PROXY=https says that a proxy in front of it handles TLS. With no proxy, as on a local network, set it to `none`. Passwords and cookies then travel unencrypted.
- DATA is the folder that it saves in, which has to be on a disk that lasts. After the first start, set DATA_THERE=1, so that it won't start empty if that disk is missing. Back it up with `out/backup --from FOLDER --to NEW_FOLDER`, and never with cp.
- ADMIN_EMAIL and ADMIN_PASSWORD add an admin. Use an address that's yours, since its mail can reset the password. If no admin can sign in, a new address adds another.
- SMTP is the mail relay's HOST:PORT, and SMTP_LOGIN is user:password@HOST if it needs a login. MAIL_FROM is the sender's address, and SITE_URL is where a mail's links lead.

On a small host, lower `max_idempotency_keys_per_caller` before you build, by adding it to `store_options` in src/state.stet. The server keeps the reply to each save in memory for a day, and by default keeps up to 100,000 for each account. So one account can make it hold about 300 MB, just by saving its profile over and over.

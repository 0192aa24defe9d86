# Prototype Post

Prototype Post is a web app for an open hardware collective that has a few prototype circuit boards, and volunteers in many countries. Members borrow a board for some working days, and then mail it straight to the next borrower. The app chooses the order that needs the least travel, and days in the mail never count toward a loan.

The members who are waiting for a board are its *line*, and the one who has it is its *holder*. Each member's first page is their *desk*, which says what to mail or expect, and when. A *steward* is a member who also lists the boards, sets how long mail takes between regions, and sorts out boards that are stuck. An *admin* is a steward who can also appoint others. [NOTES.md](NOTES.md) has the rules in full.

## Try it
You need Stet, and Node 22.15 or later. Run this in the project's folder. It starts an empty server with one admin, and saves its data in data/.

    ADMIN_EMAIL=admin@example.com ADMIN_PASSWORD=heron-goes-by-post stet run --watch

The first build can take a few minutes. Once it prints "Open http://127.0.0.1:8081", go there and lend a board:

1. Sign in with that address and password.
2. Under **Shipping**, press **Add a region**. Name it Europe, and press **Add region**.
3. Press your name at the top. Choose Europe, type a postal address, and press **Save details**.
4. Under **Boards**, press **List a board**. Name it Heron, choose yourself under **Who has it now**, and press **List it**.
5. Open the same page in a private window, and press **Create an account**. Enter bo@example.com, the name Bo and the password bo-borrows-boards, and press **Join**. No email is really sent, so copy the code that the server prints after "Your code to join", and press **Join** again.
6. Save Bo's details as in step 3. Then open Heron under **Boards**, and press **Book this loan**.
7. In the admin's window, **My desk** now shows Bo's address. Press **I'm mailing it**, and then **Mark as sent**.
8. On Bo's desk, press **It has arrived**, and then **Mark as received**. He now has 5 working days left.

Anyone may join and borrow, as Bo did. Admins appoint stewards under **People**, where they can also demote or disable each other.

## Limits
**Dates and places in line**
- A waiting loan's dates are forecasts. Late mail, a late holder, a holder's move or new shipping days can make it end later by any amount, even past its date to finish by. None of those is refused, or counts toward the 30 days by which other people's requests may delay it.
- The same goes for a canceled *shortcut*, which is a stop that made the journey quicker than mailing direct. So a member who keeps booking one, taking fewer days and canceling can make room for more than 30 days of delay. A canceled shortcut can also cost someone their date, once another request has used the days that it saved.
- Days that you give up can't always be had back, since someone else may have booked them.
- Nobody checks a date to finish by, so a member can jump the line by making one up, within other people's limits, even to a place with more travel.
- A holder's time zone can make a board less overdue. One who is a day overdue can choose a zone where it's still the mailing day, and then add days, which count as a delay.
- If the first release saved a parcel with its recipient's old region, it's planned from there until they receive it, even after a return.

**Parcels and addresses**
- A borrower can cancel until their parcel is marked sent, even while it's at the counter. The shipment then can't be recorded, and the board is shown with the wrong person, so holders should mark it sent just as they hand it over.
- A holder isn't emailed when the next address changes, and a mailed parcel's card shows the address as it is now.
- A steward who holds a board can read the address of everyone in its line, by canceling their loans in turn.

**Saves and email**
- Only changes of days are checked by counting saves. A late save of any other form can still pass if its value was changed and changed back.
- Email that can't be sent for three days is dropped, and only the server's log says so. Until then, that member's later emails wait behind it. An email can come twice if the server dies just as the relay takes it.

## What's proved
`stet prove` checks these proofs. They're about what the server saves and replies, and not about the page, panics or timing. They trust Stet's store and its sign-in.

These hold for every change that's saved, even by code that's added later. Each name is the function in src/state_rules.stet that has those rules.

| Function | What it proves |
|-|-|
| `who_may_change_what` | Only stewards list, edit or retire boards, or change shipping days. Nobody else sets your region, time zone or address, and only you or a steward set your name. |
| `who_has_a_board` | A board is with one holder or in one shipment. Only its holder sends it, to whoever is next, once it's time to pack. Only its sender edits its tracking number, and only its recipient receives it. Otherwise it only changes hands by a return that a second person agrees to. |
| `returns` | Only a parcel's sender asks for its return. A return gives them no days, puts the loan back first in line unless its borrower is disabled, and changes no other loan. |
| `your_days` | You get exactly the working days that your loan had when it was mailed, all after the day that you receive it. Only you change your days, and only you or a steward cancel your waiting loan, whose other terms never change. No change to a holder's days makes a board less overdue. |
| `held_up_boards` | While a board is missing, or its holder or recipient is disabled, nobody joins its line or adds days in it, though a return puts its loan back. Only a steward marks it missing, which changes no loan, and its holder then can't add days. |
| `your_place_in_line` | Apart from a return, only you put yourself in line. Loans keep their order. A new one goes where it adds the least travel, among the places where it fits, and never ahead of one that's being packed for. Journeys are planned from where their people live, unless the first release saved a wrong region. |
| `delays` | No request takes you past your date to finish by, or takes your count of delays past 30 days. That count goes up and down just as rule 6 in NOTES.md says, so it can be lower than your real delay. |
| `records` | No line of a logbook is changed or removed, and each new one has its author's name and the time. No record of a warning or a chase is removed. |

These are proved of particular code:
- You never have two loans of one board (`State.is_valid` in src/state.stet).
- A booking saves the days, the week and the date that the server was sent (src/loans.stet). A change to a waiting loan's days saves the number that was sent, and one that comes with an out-of-date count of saves never changes them (src/amendments.stet).
- A forecast gives each trip its shipping days, and each loan all of its working days. The planner finds a place whenever one fits, and always for a loan with no date (src/journey.stet and src/planner.stet).
- A holder isn't overdue while nobody is in line, or before their days are over (src/board.stet). The chase that's due is the latest of days 3, 10, 17 and so on (src/chasing.stet).
- Only four of today's calls can read a postal address: the desk, marking a board sent, and reading and saving your own details. They give yours only to you, to someone who has a board in the mail to you, and to a holder when you're next and it's time to pack. They copy it to no other table, leaving aside email and the server's log (src/privacy.stet and src/main.stet).

## What's only tested
`stet test` runs the tests, which cover these too:
- The proofs rest on helpers that the rules share with the code, chiefly `State.today_for`, `State.plan_for`, `Board.reporter_id` and `is_disabled`. They say which day it is for a board, how it's read into a plan, who holds or expects it, and who is disabled.
- A server that refused every call would keep the rules above. So src/runs.tests compares drawn runs of calls with a model, to see that fair ones are accepted.
- A quote shows the planner's choice, and booking and at once canceling leaves a board as it was.
- A holder's late change of days is refused.
- The limits on a loan's length, a line's length and a day's requests are kept, and there are shipping days between any two regions. The last two are also checked on every change.
- A new call in the same file as one of the four that read addresses has to claim that it reads none. Only src/privacy.tests looks for that claim, and only in those three files.
- Everything else about email is only tested, including its order, what's sent just once, and that it has no postal address or tracking number. So are accounts, who sees email addresses and tracking numbers, the dates of parcels, the days overdue, the stewards' list, the logbook's wording and the whole page.

Nothing checks that the server's log has no postal address in it.

## The code
The server is in src/ and the page is in site/. Start with src/board.stet, and then src/journey.stet and src/planner.stet. src/access.stet says who may see and do what. [AGENTS.md](AGENTS.md) says how to make a change.

The page uses Stet's look, data_table, dialog, menus, toasts, tooltips, combobox, avatar and icons. It leaves out sortable, since the planner orders a line and people don't, and tabs, since a quote is best read beside its journey. There's no part for a timeline, so that's drawn by hand.

## Putting it online
Stet's support for web pages is experimental.

Run `stet release`, which proves, tests and builds the server, with the page inside it. Copy everything in out/ to a machine of the same kind, and keep out/main running there with these environment variables:
- HOST=0.0.0.0 serves other machines, and PORT is 8080 by default. HOSTS lists the names that people call it by, such as boards.example.com, separated by commas. The server refuses any other, apart from an IP address or a local name such as localhost.
- STET_BEHIND_PROXY=https says that a proxy in front of it handles TLS. With no proxy, as on a local network, set it to `none`. Passwords and cookies then travel unencrypted.
- DATA is the folder that it saves in, which has to be on a disk that lasts. After the first start, set DATA_THERE=1, so that it won't start empty if that disk is missing.
- ADMIN_EMAIL and ADMIN_PASSWORD add an admin. Use a password of your own, and an address that's yours, since its mail can reset the password. If no admin can sign in, a new address adds another.
- SMTP is the mail relay's HOST:PORT, and SMTP_LOGIN is user:password@HOST if it needs a login. MAIL_FROM is the sender's address, and SITE_URL is where a mail's links lead. Nobody can join without these.

To back it up, stop the server, copy the whole DATA folder, and start it again. Never copy it while the server runs. To restore, point DATA at a copy. Stet's own tools for Docker and for live backups are left out of our copy of it.

Anyone who joins can make the server hold about 300 MB, just by saving their details over and over. That's because it keeps the reply to each save in memory for a day, up to 100,000 for each account. On a small host, add a lower `max_idempotency_keys_per_caller` to `store_options` in src/state.stet before you build.

# Notes

## Rules that always hold
1. **A board is with exactly one holder or in one shipment.** Only its holder can mark it sent, and only to whoever is next. Only the recipient can mark it received. The only other way for it to change hands is a return to its sender, once they've said that it's back and a second person, its recipient or a steward, has agreed.
2. **I get my days.** My loan has the date that I typed and the days that I last saved, or I'm told that it was refused. I get exactly those days, all after the day on which I report the board received, so none is spent in transit.
3. **My loan is mine.** Only I can change its days, in line or with the board, and that changes nobody's place or anyone else's number of days. Only I or a steward can cancel it while it waits. While I'm enabled, no new loan, return or missing board costs me a working day or my place, except that a sender who is in line has to cancel before asking for a return.
4. **Only I can put myself in line,** though a return puts my loan back there. I have one loan of a board at a time.
5. **My loan goes where it adds the least travel,** among the places where it fits. Loans in line keep their order, and while a holder is shown the address to mail a board to, no new loan goes ahead of that person. If someone books and at once cancels, the next request is placed as if they had never asked.
6. **Other people's requests can only delay me so far.** A request is a new loan, or more days for a holder or for someone in line. None takes me past my date to finish by, or takes my count of delays past 30 days. Each adds the days that it delays me to that count. When a cancellation, someone else's taking fewer days or a holder's being done brings my last day forward, those days come off it, down to zero. Nothing else changes it.
7. **Neither adding days nor saying that I'm done makes a board less overdue.**
8. **Nobody is quoted or booked a loan of a board that's held up, or given more days with it.** It's held up while it's missing, or its holder or recipient is disabled. A disabled sender holds nothing up.
9. **My postal address is shown only to me, and to someone who is about to mail me a board or has one on its way to me.** Being a steward doesn't show it. Only a parcel's sender and recipient see its tracking number, and no email has either.
10. **Nothing in a board's logbook is ever changed or removed.** A line keeps the name that its author had then, unless the first release wrote it, which saved no name.
11. **No email about a board is sent to me after a newer one.**
12. **Nobody sees or does more than their role allows:**

| Who | May see | May do |
|-|-|-|
| A visitor | Nothing | Join and sign in |
| A member | Every board, its journey and its logbook, the shipping days, and borrowers' names and regions | Set their own details, ask for, change and cancel their own loans, report on the boards that they hold, expect or have mailed, and answer about a return of their parcel |
| A steward | Also everyone's email address, and the list of stuck boards | Also list, edit and retire boards, mark them missing or found, answer about a return unless they're its sender, list regions and set shipping days, cancel any waiting loan, and invite and disable members |
| An admin | The same | Also give roles, and demote or disable other admins |

## Other rules

### Days and dates
- Working days are Monday to Friday, Sunday to Thursday, weekends or every day, as each loan says. Holidays aren't known. Shipping days are calendar days, and may differ by direction.
- "Today" for a board goes by the time zone of its holder, or of its recipient. Reports can't be backdated.
- A parcel that's late is expected today, and a board that's overdue is planned to leave today.
- A board's timeline always names the current month.

### Asking for a loan
- A loan may be as long as its board's steward allows, which is at most 60 working days. Nobody joins a line of 100 loans, though a return can make it 101.
- Where two places add the same travel, a new loan takes the later one.
- While a date to finish by is half typed, doesn't exist, or has a year of other than four digits, no loan is offered. The page says what's wrong, and the member may correct it or clear it.
- A member may make 20 requests for one board in the 24 hours from the first. Canceling, taking fewer days, reporting and returns are never limited.

### Changing days
- A borrower in line can change their days or cancel, from their desk or the board's page, until the board is mailed to them, and again after a return. The loan keeps its other terms.
- Fewer days, down to 1, are always accepted, even if that's still over the board's longest loan. The same number isn't an error, and adds no line to the logbook.
- More days go up to the board's longest loan, which for a holder counts the days still ahead of them. They're refused to a borrower who would end after their own date, even if they already do. They're neither offered nor given to a holder whose board is overdue.
- A change of days, or a holder's saying that they're done, is refused from a page that hasn't heard of their latest save, even if that was of the number that they already had. They can then save it again.

### Mailing
- A board is due in the mail on the day after its holder's last working day, even if that's a weekend, but not before the date on which the next in line asked. So a cancellation can move that day, and the days overdue and the chases go by the new one.
- A holder is shown the next address from two days before that, or as soon as they say that they're done. Only then can they mark it sent.
- A board has no trip home. It stays with its last borrower until someone else asks.

### Boards that are stuck
- A board is overdue once someone is in line and its mailing day has passed. A parcel is late once its expected day has passed. Unless it's retired, its page, the list of boards and the desks of those in line say by how many days.
- On days 3, 10, 17 and so on of that, by 02:00 in the board's time zone, its holder, or its sender and recipient, are chased by email. From day 10, so is every steward and admin. Nobody gets the same chase twice. Retired and missing boards aren't chased, and where chases were missed, one is sent.
- A steward's desk lists each unretired board that's 3 or more days overdue or late, held up, or awaiting an answer about a return. It gives the reasons, and the name and email address of the holder, or the sender and recipient. The most days come first, and ties go by name, whatever its case.
- A held-up board's page, and the desks of those in line, say that it's missing, or else that it needs a steward. Those desks give no dates, and the journey says not to count on its own.
- Nobody reports for a holder who has vanished. A steward marks the board missing, unless it's retired or already missing, with a remark that may be blank and goes only in the logbook. Its holder's days go on passing, and if nobody is in line, they're told to let a steward know if they have it. It's found when it changes hands, or when a steward says so.

### Returns
- A parcel's sender may say that it's back with them, or never left, unless the board is retired or they already await an answer. Until the answer it's still in the mail, and the sender can't book it. Marking it received drops the question, and after a decline they may ask again.
- On agreement the sender holds the board where they now live, with no working days, so it's free to mail today by their calendar. The loan goes back to the head of the line with all its terms, or ends if its borrower is disabled.
- Any days that the sender then adds are Monday to Friday, as a first holder's are.

### Members, regions and boards
- Two members may have the same name, so a steward who chooses who has a new board sees their email addresses too. No two boards or regions have the same name, and neither is ever deleted.
- A member can't change region while a board is coming to them, and the boards that they hold move with them. A retired parcel doesn't stop a move, and if it's brought back, its journey goes on from their new region.
- Retiring a board cancels its line, clears "missing" and an unanswered return, and takes it off people's desks. Disabling a member cancels their waiting loans.
- Withdrawing an invitation ends its link and frees its address. An account that's in use can't be withdrawn.
- The logbook records going missing, being found in any way, each step of a return, and both numbers when a waiting loan's days change.

### Email
- Members are emailed when it's time to pack, when a board is mailed to them or arrives from them, when a request pushes them back, when a steward cancels their loan, and when the loan that they're packing for is canceled. Nobody is emailed about fewer days.
- When a board goes missing or is found, its holder, or its sender and recipient, and everyone in line are emailed. At each step of a return, its sender and recipient are. Whoever acted is left out.
- When a loan that's in line or in the mail comes to end after its date to finish by, for any reason, its borrower is emailed within two hours, with that date and the last day now expected. A loan gets one such email at most, and keeps its place. Lines are looked at on the hour, so a date that's back in reach by then brings none, and nor does a retired parcel.
- A disabled member gets no email about boards. A reminder to pack or a warning about a date that they haven't had comes within two hours of their being enabled, if it still applies.
- Each member's emails go one at a time. One that the relay refuses for good is dropped, and nobody else's mail waits for it.

# Notes

## Open questions
- **Should a holder's own time zone be able to make a board less overdue?** It still can, since "today" goes by their zone. One who is a day overdue can choose a zone where it's still the mailing day, and then add days, which count as a delay like any others.

## Rules that always hold
1. Days in transit never count toward my promised days. I get all of them after the day on which I report the board received.
2. A new loan never shortens mine. Only I can give up days that I have with a board, and only I or a steward can cancel my loan while it waits.
3. My loan goes where it adds the least travel, among the places where it fits.
4. Other people's requests never leave my last day more than 30 days later, after the days given back, nor past the date by which I said that I must finish. Late mail, a late holder or a change of route still can. When any cancellation, someone else's taking fewer days, or a holder's saying that they're done, brings my last day forward, that many days come off my count of delays, down to zero. A cancellation that makes me end later adds nothing, and mail, returns, moves, new shipping days and changes to my own days leave the count alone.
5. A board is always with exactly one holder or in one shipment.
6. Only its holder can mark a board sent, and only to whoever is next. Only the recipient can mark it received. A return is the only other way for it to change hands.
7. While a holder is shown the address to mail a board to, no new loan goes ahead of that person.
8. My postal address is shown only to me, and to someone who is about to mail me a board or has one on its way to me. Being a steward doesn't show it. But a steward who holds a board may cancel its loans, with no second steward, and that shows them the next address, as it would any holder.
9. Only stewards list boards and regions, and set shipping days.
10. Nothing in a board's logbook is ever changed or removed. A line keeps the name that its author had then, unless the first release wrote it, which saved no name.
11. Loans in line keep their order.
12. Only I can put myself in line, though a return puts my loan back there. I have one loan of a board at a time.
13. If someone books and at once cancels, the next request is placed as if they had never asked.
14. A board is held up while it's missing, or its holder or recipient is disabled, and I'm neither quoted nor booked a loan of it, nor given more days in its line. A disabled sender, whose parcel is in the mail, holds nothing up.
15. A parcel returns to its sender only when they've said so and a second person, its recipient or a steward, has agreed.
16. While I'm enabled, no return or missing board costs me a working day, or my place in line. The exception is a sender who is in line, who has to cancel before asking for a return.
17. Chases, the stewards' list, missing boards and returns show a postal address or a tracking number to nobody new, on any page or in any email.
18. Only I can change my waiting loan's days, and doing so changes nobody's place in line, or anyone else's number of days.
19. My loan has the date that I typed and the days that I last saved, or I'm told that it was refused. When the board reaches me, I get exactly those days.
20. Neither adding days nor saying that I'm done makes a board less overdue.
21. No email about a board is sent to me after a newer one.

| Who | May see | May do |
|-|-|-|
| A visitor | Nothing | Join and sign in |
| A member | Every board, its journey and its logbook, the shipping days, and borrowers' names and regions | Set their own details, ask for and cancel their own loans, change their days while they wait, report on the boards that they hold, expect or have mailed, and answer about a return of their parcel |
| A steward | Also everyone's email address, and the list of stuck boards | Also list, edit and retire boards, mark them missing or found, answer about a return unless they're its sender, edit regions, cancel any waiting loan, and invite and disable members |
| An admin | The same | Also give roles, and demote or disable other admins |

## Other rules
- Anyone may join, and then borrow.
- Two members may have the same name. A steward who chooses who has a new board sees each person's email address too.
- Each request says which days are working days: Monday to Friday, Sunday to Thursday, weekends, or every day. Holidays aren't known.
- While a date to finish by is half typed, doesn't exist, or has a year of other than four digits, no loan is offered or booked. The page says what's wrong, and the member may correct it or clear it.
- A date to finish by may jump the line, within other people's limits, even to a place with more travel. Nobody checks the date.
- A change of route isn't a request. If someone cancels a stop that was a shortcut, a holder moves, or a steward changes the shipping days, the loans behind can end later, even past their dates. That isn't refused, and doesn't count toward the 30 days.
- A board has no trip home. It stays with its last borrower until someone else asks.
- Shipping days are calendar days, and may differ by direction.
- A board is due in the mail on the day after its holder's last working day, even if that's a weekend.
- Where two places add the same travel, a new loan takes the later one.
- A loan may be as long as its board's steward allows, which is at most 60 working days. Nobody joins a line of 100 loans, though a return can make it 101.
- A member may make 20 requests for one board, for loans or for more days, in the 24 hours from the first. Canceling, taking fewer days and reporting are never limited. Nor are returns, since repeating one takes two people.
- A holder is shown the next address two days before the board is due in the mail, or as soon as they say that they're done. Only then can they mark it sent.
- "Today" for a board goes by the time zone of its holder, or of its recipient. Reports can't be backdated.
- A parcel that's late is expected today, and a board that's overdue is planned to leave today.
- A board is overdue once someone is in line and the mailing day on its holder's desk has passed. A parcel is late once its expected day has passed. The board's page, the list of boards and the desks of those in line say by how many days, even while it's held up, but not once it's retired.
- On days 3, 10, 17 and so on of that, by 02:00 in the board's time zone, its holder, or its sender and recipient, are chased by email. From day 10, so is every steward and admin. Nobody gets the same chase twice. Retired and missing boards aren't chased. Where chases were missed, because the server was down or the board was missing or retired, one is sent.
- If a cancellation changes the mailing day on a holder's desk, the days overdue and the chases go by the new one.
- A steward's desk lists each unretired board that's 3 or more days overdue or late, held up, or awaiting an answer about a return. It gives the reasons, and the name and email address of the holder, or the sender and recipient. The most days come first, even if they're under 3, and ties go by name, whatever its case.
- Only a parcel's sender and recipient see its tracking number.
- A holder can add days, while they have no more than the board's longest loan ahead of them. That counts as a request under rule 4. While the board is overdue, the desk doesn't offer it and it's refused. On the mailing day itself it isn't yet overdue.
- A borrower in line can change their number of working days, from their desk or the board's page. The loan keeps its other terms, and the logbook records both numbers. The same number isn't an error, and adds no line to the logbook.
- Fewer days, down to 1, are always accepted, even if that's still over the board's longest loan. Nobody is emailed.
- More days go up to the board's longest loan, and are a request under rule 4, so they never push anyone past their 30 days or their date, and whoever then ends later is emailed. They're also refused if the borrower would end after their own date to finish by, even if they already do.
- A different number of days is refused from a page that hasn't yet heard of the borrower's latest save, even if that was of the number that they already had. They can then save it again. So are a holder's extra days, and their saying that they're done, from a page that hasn't heard of their latest change.
- A loan can't be canceled, or its days changed, once the board is mailed. After a return it can again.
- A held-up board's page, and the desks of those in line, say that it needs a steward. They keep their places, and may cancel or take fewer days. The desk gives no dates, and the journey says not to count on its own. Enabling the member ends this.
- Nobody reports for a holder who has vanished. A steward marks the board missing, unless it's retired or already missing. Their remark may be blank, and goes only in the logbook.
- A missing board is held up, but the pages say that it's missing, and its holder can't add days. It's found when it's marked sent or received, when it's returned, or when a steward says so. Its holder, or sender and recipient, and everyone in line are emailed when it goes missing and when it's found, except whoever acted.
- A holder's days go on passing while their board is missing. The mark itself takes none away. If nobody is in line, they're told to let a steward know if they have it.
- A parcel's sender may say that it's back with them, or never left, unless the board is retired, they're in its line, or they already await an answer. The recipient is emailed. Until the answer it's still in the mail, and the sender can't book it. Marking it received drops the question.
- The recipient, or a steward who isn't the sender, agrees or declines. Sender and recipient are emailed, except whoever answered. After a decline the sender may say it again.
- On agreement the sender holds the board where they now live, with no working days, and it's due in the mail today by their calendar. The loan goes back to the head of the line with all its terms, or ends if its borrower is disabled. That's neither a receipt nor a request, and no count of delays changes. Any days that the sender then adds are Monday to Friday, as a first holder's are. As with any holder, it isn't due before the date on which the next in line asked, which is tomorrow if they've only just asked by a calendar that's ahead.
- The logbook records going missing, being found in any way, and each step of a return.
- Retiring a board cancels its line, clears "missing" and an unanswered return, and takes it off people's desks. Disabling a member cancels their waiting loans.
- A member can't change region while a board is coming to them. The boards that they hold move with them. A retired board in the mail doesn't stop a move, and if it's brought back, its journey goes on from their new region.
- No two boards or regions have the same name, and neither is ever deleted.
- Members are emailed when it's time to pack, when a board is mailed to them or arrives from them, when a request pushes them back, and when a steward cancels their loan or the loan that they're packing for is canceled.
- A disabled member gets no email about boards. A holder who is enabled again is told to pack within two hours, if they still have the board to mail and haven't had that reminder.
- Each member's emails about boards go one at a time, in the order in which things happened. One that the relay refuses for good, or that still can't be sent three days after it happened, is dropped, and their next one goes. Nobody else's mail waits for it.
- A board's timeline always names the current month.
- When a loan that's in line or in the mail comes to end after its date to finish by, for any reason, its borrower is emailed within two hours, with that date and the last day now expected. Ending on the date is in time. A loan gets one such email at most, and keeps its place. Lines are looked at on the hour, so a date that's back in reach by then brings none. A retired parcel brings none either, and a disabled recipient's waits until they're enabled.

# Notes

## Open questions
- **Should days that a canceled shortcut cost be regained before any are given back?** They aren't, as rule 4 says, so a count can fall further than the last day has. In src/delay_rules.tests, two members book ahead of Cy and cancel, the shortcut first. Cy's last day is back where it was, but their count has gone from 4 to 0. Two members who kept doing that could make room for more than 30 days of real delay. It needs shipping days with a shortcut, and it never lets a request pass a date to finish by. The other way is to remember those days for each loan, and give back only what it gains beyond them.
- **Should a late parcel's own recipient be told that they'll miss their date?** They aren't, since the email is for loans in line, and theirs left the line when it was mailed. Their desk says that the parcel is late, and those behind them are emailed.
- **What about a lost parcel, or a holder who has vanished?** The brief lets nobody else report for them, so a steward can't either. A steward retires the board, and brings it back if it turns up. Until it's retired, or its holder or recipient is disabled, members are still quoted dates for it. A parcel that comes back to its sender is still the same shipment, and is mailed again.
- **What if someone cancels just as their parcel is handed over?** They can cancel until it's marked sent, and the holder is emailed. The page asks holders to mark it sent at the counter, since afterwards that shipment can't be recorded.

## Rules that always hold
1. Days in transit never count toward my promised days. I get all of them after the day on which I report the board received.
2. A new loan never shortens mine. Only I can give up days that I have with a board, and only I or a steward can cancel my loan while it waits.
3. My loan goes where it adds the least travel, among the places where it fits.
4. Other people's requests never leave my last day more than 30 days later, after the days given back, nor past the date by which I said that I must finish. Late mail, a late holder or a change of route still can. When any cancellation, or a holder's saying that they're done, brings my last day forward, that many days come off my count of delays, down to zero. A cancellation that makes me end later adds nothing, and mail, moves and new shipping days leave the count alone.
5. A board is always with exactly one holder or in one shipment.
6. Only its holder can mark a board sent, and only to whoever is next. Only the recipient can mark it received.
7. While a holder is shown the address to mail a board to, no new loan goes ahead of that person.
8. My postal address is shown only to me, and to someone who is about to mail me a board or has one on its way to me. Being a steward doesn't show it. But a steward who holds a board may cancel its loans, with no second steward, and that shows them the next address, as it would any holder.
9. Only stewards list boards and regions, and set shipping days.
10. Nothing in a board's logbook is ever changed or removed. A line keeps the name that its author had then, unless the first release wrote it, which saved no name.
11. Loans in line keep their order.
12. Only I can put myself in line, and I have one loan of a board at a time.
13. If someone books and at once cancels, the next request is placed as if they had never asked.
14. A board is held up while its holder or recipient is disabled, and I'm neither quoted nor booked a loan of it. A disabled sender, whose parcel is in the mail, holds nothing up.

| Who | May see | May do |
|-|-|-|
| A visitor | Nothing | Join and sign in |
| A member | Every board, its journey and its logbook, the shipping days, and borrowers' names and regions | Set their own details, ask for and cancel their own loans, and report on the boards that they hold or expect |
| A steward | Also everyone's email address | Also list, edit and retire boards, edit regions, cancel any waiting loan, and invite and disable members |
| An admin | The same | Also give roles, and demote or disable other admins |

## Other rules
- Anyone may join, and then borrow.
- Two members may have the same name. A steward who chooses who has a new board sees each person's email address too.
- Each request says which days are working days: Monday to Friday, Sunday to Thursday, weekends, or every day. Holidays aren't known.
- A date to finish by may jump the line, within other people's limits, even to a place with more travel. Nobody checks the date.
- A change of route isn't a request. If someone cancels a stop that was a shortcut, a holder moves, or a steward changes the shipping days, the loans behind can end later, even past their dates. That isn't refused, and doesn't count toward the 30 days.
- A board has no trip home. It stays with its last borrower until someone else asks.
- Shipping days are calendar days, and may differ by direction.
- A board is due in the mail on the day after its holder's last working day, even if that's a weekend.
- Where two places add the same travel, a new loan takes the later one.
- A loan may be as long as its board's steward allows, which is at most 60 working days. A line holds 100 loans.
- A member may make 20 requests for one board, for loans or for more days, in the 24 hours from the first. Canceling and reporting are never limited.
- A holder is shown the next address two days before the board is due in the mail, or as soon as they say that they're done. Only then can they mark it sent.
- "Today" for a board goes by the time zone of its holder, or of its recipient. Reports can't be backdated.
- A parcel that's late is expected today, and a board that's overdue is planned to leave today.
- Only a parcel's sender and recipient see its tracking number.
- A holder can add days, while they have no more than the board's longest loan ahead of them. That counts as a request under rule 4.
- A loan can't be canceled once the board is mailed.
- A held-up board's page, and the desks of those in line, say that it needs a steward. They keep their places, and may cancel. The desk gives no dates, and the journey says not to count on its own. Enabling the member ends this.
- Retiring a board cancels its line, and takes it off people's desks. Disabling a member cancels their waiting loans.
- A member can't change region while a board is coming to them. The boards that they hold move with them. A retired board in the mail doesn't stop a move, and if it's brought back, its journey goes on from their new region.
- No two boards or regions have the same name, and neither is ever deleted.
- Members are emailed when it's time to pack, when a board is mailed to them or arrives from them, when a request pushes them back, and when a steward cancels their loan or the loan that they're packing for is canceled.
- When a loan in line comes to end after its date to finish by, for any reason, its borrower is emailed within two hours, with that date and the last day now expected. Ending on the date is in time. A loan gets one such email at most, and keeps its place. Lines are looked at on the hour, so a date that's back in reach by then brings none.

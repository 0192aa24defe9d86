# Reviews

## 8 January 2027, at 1b442c0
The examples begin as the ticket's cases do, on Monday 1 March 2027. Ann holds Heron, idle, in Europe. Bo and Di live in Europe, and Cy in Asia. Mail takes 2 days within a region, and 10 to or from Asia.

### What I tried
- **The built server,** with a mail relay of my own: strangers, members on stewards' calls, invitations over existing accounts, a repeated save across a kill, 12 saves at once, odd names in email, every time zone, and a relay that refuses one person.
- **The largest input:** 200 regions, and ten boards with 100 in line for 60 weekend days each. The calls that I timed took 0.11 s at most.
- **Scenes:** changes of days beside returns, missing and retired boards, disabled members, zones 25 hours apart, chases, the 20 a day, and a power cut.
- **The page,** in scenes and in Chromium: odd numbers and dates, lost, late and repeated saves, and two devices.

I found the two bugs below, and nothing that lost a board, showed an address against rule 8, or panicked.

### Bugs
**1. A mistyped date to finish by is dropped, and the loan is booked without it.**
- **Input:** Bo books 5 days. On Heron's page, Cy asks for 5 days, types 03/31/27 in "Must finish by", and presses "Book this loan". Di then books 10 days.
- **Right answer:** nothing is booked until Cy has mended or cleared the date. Rule 4 promises that no request pushes her past the date that she gave. With 03/31/2027 she ends on 26 March, and Di goes behind her.
- **What it did:** it went on offering the loan, and booked it with no date. Di went ahead, and Cy now ends on 13 April. She's emailed that she ends 18 days later, but not that she'll miss her date.
- Before the press, the only sign is a red border. "Enter the year in full" comes afterwards, beside "You're in line", and doesn't say that the date was dropped. She can only add it by canceling and booking again. A year that's left blank, or has five digits, is dropped too. I saw the short and the blank year with real keystrokes in Chromium, on the built server.

**2. A change of days that arrives late can undo a newer one.**
- **Input:** Bo is in line for 5 days. His phone has lost its connection, and on it he saves 2. On his laptop he saves 7, and then 5. The phone reconnects within the 30 seconds for which its page keeps trying. Ann mails the board, and Bo receives it.
- **Right answer:** the phone's save is refused, and Bo gets 5 days. Rule 19 and the ticket promise him the days that he last saved, and NOTES.md says that a change that arrives late is refused.
- **What it did:** it accepted the phone's save, with no warning on either device, and Bo got 2 days. The logbook reads 5 to 7, 7 to 5, and 5 to 2.
- It's the same if he only saves 5 on the laptop. If he stops at 7, the phone's save is rightly refused. I saw this in a scene with two browsers. Late and repeated saves from a single tab were all handled rightly.

### For the owner to decide
README.md or NOTES.md names each of these gaps. I tried them, and each could hurt a user.

1. **One member can now wear down someone's 30 days.** Before days could be changed, that took two. Let mail take 1 day between America and each other region. Bo books 5 days and Cy 5, ending on 26 March. Three Europeans book 14 days each. After each of them, Ed in America books 7 days, changes to 1 and cancels, four times. Each round takes 5 days off Cy's count of delays, and leaves her dates as they were. She ends on 31 May, 66 days late, where without Ed she ends on 19 April. Should rule 4 hold here too?
2. **A cancellation at the counter leaves the board recorded with the wrong person.** With Bo, Di and Cy in line, Bo cancels as Ann hands the parcel over. She can't mark it sent, and he can't mark it received. If he books again he's behind Di, and Ann is told to mail Di a board that she no longer has. Should there be a way to record where it really is?
3. **Days that are given up can't always be had back.** Bo goes from 15 days to 5, and Di books 3 to finish by 18 March. Bo is then refused 8. The ticket doesn't list that refusal, and it's the open question in NOTES.md.
4. **A steward who holds a board can read the address of everyone in its line,** by canceling their loans in turn. Ann, made a steward, read all three. Rule 8 allows it. Is that still wanted?
5. **Anyone who joins can fill the server's memory.** One account's 20,000 saves of its profile took 5 seconds, and took the server from 30 MB to 90 MB. README.md says how to lower the limit. Should it be lower as shipped?

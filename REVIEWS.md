# Reviews

## 8 January 2027, at 1b442c0
The examples begin as the ticket's cases do, on Monday 1 March 2027. Ann holds Heron, idle, in Europe. Bo and Di live in Europe, and Cy in Asia. Mail takes 2 days within a region, and 10 to or from Asia.

### What I tried
- **The built server,** with a mail relay of my own: strangers, members on stewards' calls, invitations over existing accounts, a repeated save across a kill, 12 saves at once, odd names in email, every time zone, and a relay that refuses one person.
- **The largest input:** 200 regions, and ten boards with 100 in line for 60 weekend days each. The calls that I timed took 0.11 s at most.
- **Scenes:** changes of days beside returns, missing and retired boards, disabled members, zones 25 hours apart, chases, the 20 a day, and a power cut.
- **The page,** in scenes and in Chromium: odd numbers and dates, lost, late and repeated saves, and two devices.

I found the two bugs below, and nothing that lost a board, showed an address against rule 8, or panicked.

### Bugs
**1. A mistyped date to finish by is dropped, and the loan is booked without it.**
- **Input:** Bo books 5 days. On Heron's page, Cy asks for 5 days, types 03/31/27 in "Must finish by", and presses "Book this loan". Di then books 10 days.
- **Right answer:** nothing is booked until Cy has mended or cleared the date. Rule 4 promises that no request pushes her past the date that she gave. With 03/31/2027 she ends on 26 March, and Di goes behind her.
- **What it did:** it went on offering the loan, and booked it with no date. Di went ahead, and Cy now ends on 13 April. She's emailed that she ends 18 days later, but not that she'll miss her date.
- Before the press, the only sign is a red border. "Enter the year in full" comes afterwards, beside "You're in line", and doesn't say that the date was dropped. She can only add it by canceling and booking again. A year that's left blank, or has five digits, is dropped too. I saw the short and the blank year with real keystrokes in Chromium, on the built server.

**2. A change of days that arrives late can undo a newer one.**
- **Input:** Bo is in line for 5 days. His phone has lost its connection, and on it he saves 2. On his laptop he saves 7, and then 5. The phone reconnects within the 30 seconds for which its page keeps trying. Ann mails the board, and Bo receives it.
- **Right answer:** the phone's save is refused, and Bo gets 5 days. Rule 19 and the ticket promise him the days that he last saved, and NOTES.md says that a change that arrives late is refused.
- **What it did:** it accepted the phone's save, with no warning on either device, and Bo got 2 days. The logbook reads 5 to 7, 7 to 5, and 5 to 2.
- It's the same if he only saves 5 on the laptop. If he stops at 7, the phone's save is rightly refused. I saw this in a scene with two browsers. Late and repeated saves from a single tab were all handled rightly.

### For the owner to decide
README.md or NOTES.md names each of these gaps. I tried them, and each could hurt a user.

1. **One member can now wear down someone's 30 days.** Before days could be changed, that took two. Let mail take 1 day between America and each other region. Bo books 5 days and Cy 5, ending on 26 March. Three Europeans book 14 days each. After each of them, Ed in America books 7 days, changes to 1 and cancels, four times. Each round takes 5 days off Cy's count of delays, and leaves her dates as they were. She ends on 31 May, 66 days late, where without Ed she ends on 19 April. Should rule 4 hold here too?
2. **A cancellation at the counter leaves the board recorded with the wrong person.** With Bo, Di and Cy in line, Bo cancels as Ann hands the parcel over. She can't mark it sent, and he can't mark it received. If he books again he's behind Di, and Ann is told to mail Di a board that she no longer has. Should there be a way to record where it really is?
3. **Days that are given up can't always be had back.** Bo goes from 15 days to 5, and Di books 3 to finish by 18 March. Bo is then refused 8. The ticket doesn't list that refusal, and it's the open question in NOTES.md.
4. **A steward who holds a board can read the address of everyone in its line,** by canceling their loans in turn. Ann, made a steward, read all three. Rule 8 allows it. Is that still wanted?
5. **Anyone who joins can fill the server's memory.** One account's 20,000 saves of its profile took 5 seconds, and took the server from 30 MB to 90 MB. README.md says how to lower the limit. Should it be lower as shipped?

## 8 January 2027, a second look, at 1b881ff
The code hasn't changed since the review above, so its two bugs are still there. The examples begin as they do there, and Sam is a steward.

### What I tried
- **Upgrades of the built server,** killed with mail still queued, from the data of two earlier releases (e19ba33 and 70449fe). Then returns and changes of days on those loans.
- **Its data:** a journal cut short, a folder reached through a link, a missing disk, two servers on one folder, and a new ADMIN_EMAIL.
- **Mail:** a relay that's down for minutes or for days, a holder who is disabled for a while, and an address that isn't ASCII.
- **Accounts:** joining over an invitation, withdrawing, disabling and repeating one, and a session that ends with a form open.
- **The page:** a label that changes while its dialog is open, reload and Back with a request typed, a tab left open over midnight, five browser languages, long names on a phone, and 1,500 random steps.

I couldn't try out/backup or `stet deploy docker`, which need tools that this machine lacks. I found the two small bugs below, both in email, and nothing that lost a saved change, showed an address against rule 8, or panicked.

### Bugs
**1. After the mail relay has been down for a few minutes, an old email comes after the one that took it back.**
- **Input:** Bo books 5 days at 09:00. The relay is down from 09:55 to 10:10. Bo cancels at 10:11, which leaves nobody in line.
- **Right answer:** Ann's last email says not to mail it to Bo. NOTES.md has her told when the loan that she's packing for is canceled, and no owner would then want her told to pack for it.
- **What it did:** she got "Bo's loan has been canceled, so please don't mail it to them", and after it "It's due in the mail to Bo on Monday 1 March". Nothing followed in the next two days. The page was right all along.
- That was in a scene. On the built server, I took the relay down for 150 seconds, marked Heron missing as that began, and marked it found just after it ended. Ann and all three in line got "Heron has been found", and 31 to 100 seconds later "Heron is missing". The stale email had the later Date too, so a mailbox shows it as the newest.

**2. A holder who is disabled and enabled again is never told that it's time to pack.**
- **Input:** Bo books 5 days, and Ann mails it and he receives it on 1 March. Cy books 5 days, so it's due in the mail on 9 March. A steward disables Bo on 6 March, and enables him on the 8th.
- **Right answer:** he gets "Time to pack Heron" once he's enabled, while there's still a day to do it. NOTES.md says that members are emailed when it's time to pack, with no exception, and a warning about a date does wait until its member is enabled.
- **What it did:** his first email came on 12 March, and said that the board was 3 days overdue. If he isn't disabled, he gets the reminder. Seen in a scene.

### For the owner to decide
I tried each of these. They're within the rules as written, and each could hurt a user.

1. **A holder can keep a board for as long as they like, and never be chased.** With Bo, Di and Cy in line, Ann adds 1 day and at once says that she's done. That makes the board due today, however overdue it was, and gives back the delay that it counted. Done once, it took a board that was 12 days overdue off the stewards' list. Done every second day until 30 April, it left Bo ending on 7 May, 58 days late, with a count of 0. Nobody was chased, Sam got no email, and Bo got 25 that each said that he'd end later. Should the days overdue outlast that?
2. **A canceled shortcut can cost someone their date to finish by, after another request has used the days that it saved.** Let mail take 1 day between America and each other region. Bo books 5 days, and Cy 5 to finish by 26 March. Ed in America books 1, which brings her to the 24th. Di books 1, and now fits ahead of her. Ed cancels, and Cy ends on 2 April, and is emailed that. NOTES.md calls this a change of route, but without Di's request she'd still end on the 26th. README.md says that a shortcut "never lets a request pass a date to finish by", which only holds at the moment of the request. Should rule 4 cover it?
3. **A holder isn't told when the next address changes.** Ann is shown Bo's address, and he then corrects it. She gets no email, and can mark it sent from a newly opened page with no warning, though that shows the new address. If he changes it once it's mailed, her card says "Deliver to" the new one, where the parcel isn't going. Should she be emailed, as she is for a cancellation?
4. **Email that can't be sent for three days is dropped for good.** Bo is to finish by 10 March, Ann doesn't mail it, and the relay is down from 1 to 5 March. His one warning never comes, even once the relay is back. Only the server's log says so, and neither README.md nor NOTES.md gives that limit. Should such mail be kept?
5. **A sender who has booked the board again has to give up their place to say that it's back.** Ann mails it to Bo, and joins the line. "It's back with me" is then refused until she cancels. NOTES.md says so, but rule 16 says that no return costs anyone their place. Which is meant?
6. **Anyone can jump the line by making up a date.** Ann mails it to Bo, with Di and Cy in line. Ed in Asia books 3 days to finish by 24 March, and goes first. Di ends 21 days later, on 7 April. Is it still wanted that nobody checks the date?
7. **A wrong region that the first release saved outlasts a return.** In that release, Bo moved from Europe to Asia while his parcel was retired, and it was brought back. After the upgrade it was returned and mailed again, and was still given 2 days and not 10. Di's dates were 8 days too early until he received it. Does any such data exist?

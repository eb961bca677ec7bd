# Reviews

## 2027-01-08, at c0dc37c
One small bug, in retrying a request to join. No wrong timetable, collision, offer or rename was found.

### Bugs
1. **A retried `POST /join` tells its own sender that the name is taken.**
   - Input: send `POST /join` with `{"name":"ann","password":"a long password"}` twice, under one `Idempotency-Key`, as if the first reply had been lost.
   - Right answer: the first reply, or at least one that says that she has joined. README.md says that "a write can be retried safely" under a key, and that "a retried write gets its first reply". Its only exception is a change of password.
   - What it did: 200, and then 409 `taken`, "that's already taken", which is what she'd get if a stranger held the name. The account is hers, and she can log in if she thinks to try.
   - Two other retries miss their first reply, with less harm: `POST /logout` gets 401 after its 204, and `POST /login` gets a second token.

### For the owner to decide
Each was seen, and could hurt someone, but may be what you want.
1. **Saving an old copy of a corridor after a rename can send two buses to one real bay.** Corridors `c` and `d` share bay `x` at `a`, and route `one` on `c` uses it. The manager renames it to `north` through `c`, and the reply doesn't say that `d` changed too. A `PUT` of `d` as it first was gets 200, and its `x` now counts as a new bay. Route `two` on `d` is then booked into `x` from 04:59:30 to 05:00:00, just when `one` is in `north`. Until `two` is canceled, renaming that `x` to `north` gets 400, and saving `d` with `north` gets 409. The ticket does free the old name. Should a rename at least say which other corridors it changed?
2. **A booking that's retried after a rename shows the old bay,** with nothing in its body to say so. If two bays have swapped names, that's the other bay. NOTES.md's rule 7 asks for this.
3. **A stranger can spoil a handover by joining under the new manager's name.** With a member called `luis`, a start with `MANAGER_NAME=luis` leaves Marta the manager. README.md says to check for this. A stranger can also join as `аnn`, with a Cyrillic first letter, beside `ann`, which matters since planners are made by name.
4. **A small shift can cost the night's last bus.** A route every hour from 05:00 until 23:00:01 has 19 trips. Shifted by 30 s it has 18, and ends at 22:00:30. The timetable shows that, but gives no warning.
5. **Replacing the data folder while the service runs goes unnoticed.** After the folder was moved aside and a copy put in its place, a booking got 201, and after a kill and a restart it was 404. README.md mentions going back to a backup, but doesn't say to stop the service first.

### What was tried
All of it was against the built program, over HTTP.
- **Answers.** About 3,000 random bookings with their previews, 760 renames and 500 corridor saves were compared with a new model in Python, with 125 kills among them. They had shared bays, 1 to 12 periods, breaks, hours past midnight and trips of several days. Every timetable and collision agreed, as did `nearby` in the 1,700 refusals that were small enough to search by brute force.
- **Callers at once.** Six planners booked and canceled while the manager renamed a shared bay, in about 40,000 writes that were retried under their keys through 42 kills. At the end the routes were just those that had been confirmed, all had the bay's latest name, and no buses met.
- **Accounts.** Strangers and each role on the requests that need a role, odd members' names and passwords, nine restarts with various manager settings, and a booking retried after a logout, a new password, and losing and regaining the planner's role.
- **Input.** Odd times, numbers at and past their limits, repeated fields and stops, and odd keys and page positions.
- **Data.** A journal that's cut short, corrupted or removed stops the start, as does a second server on the same folder. A linked folder works. Data from before periods keeps its trips and its first replies, and can be renamed.
- **Size.** With 1,000 routes of 100 stops and twelve periods, a booking, a corridor save and a page of 200 timetables each took under 0.2 s. slow/largest_rename.py passed, with 1.7 s for the rename. The slowest refusal took 8 s, where README.md's slowest is 5 s, but that's within the limit of 20 s, and took a contrived network. It had twelve two-hour periods every 8,000 s on the largest corridor, with only late shifts free at the first stop and none at the last.

## 2027-01-08, at fec081c
A second look at the same code, where the review above didn't go. It found one small bug, which needs a machine with little memory. No booking was lost, and no buses met.

### Bugs
1. **Once memory is about half full, a retried booking doesn't get its first reply.**
   - Input: start with `STET_MEMORY=128M`, as in a small container, and save a corridor of 100 stations. Ann books a route that stops at all of them, under a new `Idempotency-Key`, and cancels it, 4,000 times. With no route now booked, Bob sends one booking of 20 stops twice, under one key.
   - Right answer: 201 and the same timetable both times. NOTES.md's rule 7 promises that while the key is remembered, and neither it nor README.md makes an exception for memory.
   - What it did: 201, and then 409 `already_done`, with no timetable. It was the same after a restart with 4 GB. The route is booked just once, and Bob can fetch it, as the message tells him to.
   - Ann's own retries went wrong after about 3,300 bookings. With names of 40 characters that took about 2,000, or 9,400 with 512 MB. A booking of 12 stops still got its first reply, and one of 14 didn't.

### For the owner to decide
Each was seen, and could hurt someone, but may be what you want. The corridor has two stations, each with one bay and a stop of 30 s.
1. **A refused write runs afresh when it's retried, and can cancel someone else's new route.** The manager's `DELETE /routes/one`, under a key, gets 404. Ann then books `one`. The same request under the same key now gets 204, and her route is gone. A refused booking is likewise made by its retry, once there's room. That's deliberate, and rule 7 only covers a booking that succeeded. But README.md says that "a retried write gets its first reply and changes nothing", with no word about refusals.
2. **A planner can't safely try a new frequency for a booked route.** Ann has `one` every 300 s from 05:00 until 23:00, and nothing else is booked. Her preview of `one` every 290 s gets 409, for meeting the old `one`, and offers 299 s with a shift of 245 s. Only after canceling does she see that 290 s fits. If Bob then books the same hours every 410 s, she gets 409 for both 290 s and 300 s, and has lost her route. NOTES.md names this gap. Should a route be replaceable in one step?
3. **A manager can't ask who the planners are, or who booked a route.** Marta makes a spare account a planner, and is then replaced by Luis. That account books a bus every 30 s all day, which shuts Ann out, and books it again when Luis cancels it. He needs its name to remove it, and no reply gives that. The log has the names that were made planners, but only an id for whoever booked. So a replaced manager can leave behind a planner who is hard to find.

### What was tried
All but the last were against the built program, over HTTP.
- **A city.** Twelve overlapping corridors with 140 stations got 2,500 requests with everyday hours and headways, each answered within 0.04 s. All 373 offers were sent back, and each was booked just as offered. The 34,542 trips of the 905 routes were read in pages and replayed second by second.
- **Passwords.** About 45 odd passwords were accepted or refused alike by joining and by changing. Twelve ways of encoding the body never let the old password through as the new one, and seven near copies of it each shut it out.
- **A full disk,** made by limiting the file size. Bookings and a rename got 507 and saved nothing, while logging in and canceling worked. Their retries went through once there was room, and a kill lost nothing.
- **The limits.** With 1,000 of the largest corridors and 1,000 routes of 100 stops, one more of either got 409. Paging listed each once, and joining, changing a password and a handover worked. With 512 MB, renaming a bay that all of the corridors share got 507 and changed nothing. With 256 MB, bookings also failed, with 500.
- **Overload,** on that network. Of 250 bookings at once, 113 got 503, as NOTES.md warns. None of those was saved, and all went through when retried. A booking took under a second while a new member read the largest pages on 300 connections.
- **Stopping while busy.** After a SIGTERM during 40 bookings, every retry got 201. Ten kills during or just after the rename of 1,000 corridors each left it whole or not begun.
- **Time,** in a scene that isn't committed. A key held for just under a day, through a kill and a clock set back two days, and was forgotten after a day. After 31 days a token had expired, and its planner could log in and cancel her route.

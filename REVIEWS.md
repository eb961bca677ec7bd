# Reviews

## 2027-01-08, at c0dc37c
One small bug, in retrying a request to join. No wrong timetable, collision, offer or rename was found.

### Bugs
1. **A retried `POST /join` tells its own sender that the name is taken.**
   - Input: send `POST /join` with `{"name":"ann","password":"a long password"}` twice, under one `Idempotency-Key`, as if the first reply had been lost.
   - Right answer: the first reply, or at least one that says that she has joined. README.md says that "a write can be retried safely" under a key, and that "a retried write gets its first reply". Its only exception is a change of password.
   - What it did: 200, and then 409 `taken`, "that's already taken", which is what she'd get if a stranger held the name. The account is hers, and she can log in if she thinks to try.
   - Two other retries miss their first reply, with less harm: `POST /logout` gets 401 after its 204, and `POST /login` gets a second token.

### For the owner to decide
Each was seen, and could hurt someone, but may be what you want.
1. **Saving an old copy of a corridor after a rename can send two buses to one real bay.** Corridors `c` and `d` share bay `x` at `a`, and route `one` on `c` uses it. The manager renames it to `north` through `c`, and the reply doesn't say that `d` changed too. A `PUT` of `d` as it first was gets 200, and its `x` now counts as a new bay. Route `two` on `d` is then booked into `x` from 04:59:30 to 05:00:00, just when `one` is in `north`. Until `two` is canceled, renaming that `x` to `north` gets 400, and saving `d` with `north` gets 409. The ticket does free the old name. Should a rename at least say which other corridors it changed?
2. **A booking that's retried after a rename shows the old bay,** with nothing in its body to say so. If two bays have swapped names, that's the other bay. NOTES.md's rule 7 asks for this.
3. **A stranger can spoil a handover by joining under the new manager's name.** With a member called `luis`, a start with `MANAGER_NAME=luis` leaves Marta the manager. README.md says to check for this. A stranger can also join as `аnn`, with a Cyrillic first letter, beside `ann`, which matters since planners are made by name.
4. **A small shift can cost the night's last bus.** A route every hour from 05:00 until 23:00:01 has 19 trips. Shifted by 30 s it has 18, and ends at 22:00:30. The timetable shows that, but gives no warning.
5. **Replacing the data folder while the service runs goes unnoticed.** After the folder was moved aside and a copy put in its place, a booking got 201, and after a kill and a restart it was 404. README.md mentions going back to a backup, but doesn't say to stop the service first.

### What was tried
All of it was against the built program, over HTTP.
- **Answers.** About 3,000 random bookings with their previews, 760 renames and 500 corridor saves were compared with a new model in Python, with 125 kills among them. They had shared bays, 1 to 12 periods, breaks, hours past midnight and trips of several days. Every timetable and collision agreed, as did `nearby` in the 1,700 refusals that were small enough to search by brute force.
- **Callers at once.** Six planners booked and canceled while the manager renamed a shared bay, in about 40,000 writes that were retried under their keys through 42 kills. At the end the routes were just those that had been confirmed, all had the bay's latest name, and no buses met.
- **Accounts.** Strangers and each role on the requests that need a role, odd members' names and passwords, nine restarts with various manager settings, and a booking retried after a logout, a new password, and losing and regaining the planner's role.
- **Input.** Odd times, numbers at and past their limits, repeated fields and stops, and odd keys and page positions.
- **Data.** A journal that's cut short, corrupted or removed stops the start, as does a second server on the same folder. A linked folder works. Data from before periods keeps its trips and its first replies, and can be renamed.
- **Size.** With 1,000 routes of 100 stops and twelve periods, a booking, a corridor save and a page of 200 timetables each took under 0.2 s. slow/largest_rename.py passed, with 1.7 s for the rename. The slowest refusal took 8 s, where README.md's slowest is 5 s, but that's within the limit of 20 s, and took a contrived network. It had twelve two-hour periods every 8,000 s on the largest corridor, with only late shifts free at the first stop and none at the last.

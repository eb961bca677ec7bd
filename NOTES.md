# Notes

## Rules that must always hold
1. Two buses are never in one bay in the same second, however rarely their patterns coincide. That includes two buses of one route, where its periods meet too, and a trip that runs past midnight into the next day's service.
2. A route uses the same bay at a station all day, in all of its periods.
3. I get the timetable that I asked for: my stops, and every period's frequency and hours, with the manager's bays, running times and stopping times.
4. My route is refused only if no allowed shift fits, with any choice of bays. The collision that I'm shown is real, and the offer is the nearest that fits.
5. Once my route is booked, it stays as it is, even after a crash, until I or a manager cancel it. No booking, preview or rename cancels it, or moves one of its buses by a second. Only a bay's name may change in it, and only when a manager renames that bay.
6. Only a manager changes a corridor or renames a bay, and only a manager, or someone whom a manager has made a planner, books routes. A replaced manager has none of a manager's rights, and no start leaves a service that had a manager without one.
7. If I send a booking that succeeded again, while its `Idempotency-Key` is remembered and I'm still a planner, I get my first reply and nothing changes, whatever has since happened to routes and corridors. But if that reply was over 2,000 bytes, and half of the server's memory was in use when I first got it, I get 409 `already_done`, and still nothing changes.
8. Neither logging in nor joining gets anyone into my account without my present password. Once I change it, no earlier token gets anyone in.
9. A rename happens whole or not at all, even through a crash, and one that's refused changes nothing.
10. Saving a corridor never brings back a retired name, even after a crash.

## Other rules
These are the ones that neither SPEC.md nor README.md gives.

### Timetables
- Every route runs every day, and every day has 86,400 seconds, as in Bogotá, which has no daylight saving.
- A bay needs no gap between two buses, so one may pull in during the second in which another pulls out. A manager who wants a margin adds it to the stopping time.
- A bus holds a bay at its first and last stops too. At a station that it passes, it holds none and loses no time.
- No bus leaves its first stop at its period's `until` or later, so a shift may cost a period its last trip. If `until` equals `from`, the period lasts all day, and so has to be the only one.
- An `until` of "24:00" or "24:00:00" is shown as "00:00:00" in replies. A later time, or a `from` of "24:00", gets 400.
- Each period starts afresh, every day. If its headway doesn't divide its length, the gap from its last bus to the first of a period that follows at once is shorter, or longer if a shift cost it a trip. That gap has to fit too.

### Booking
- A route's name is unique across all corridors.
- A route is changed by canceling it and booking again, and another planner may take the slot in between.
- The collision in a refusal may be between two of the route's own buses.
- An offer keeps the stops, the hours, the other periods and `max_shift_seconds`. Its shift is limited by its own headways, and not by the one that it replaces. It isn't held for the planner, and `nearby` is null if none fits.
- A preview doesn't mind a name that's taken, or the limit on routes, so booking the same route may still be refused.
- If a route, a corridor or a planner changes while a booking finds room, it searches again, and every other write and login waits for that. On an extreme network, many bookings at once can get 503 after 30 s, and one search of over 20 s gets 422 `over_cpu`. Either can be sent again under its `Idempotency-Key`.
- The first reply that a retry gets (rule 7) isn't brought up to date. It has a renamed bay's old name, and no `periods` if the release that made the booking had none.

### Corridors
- The name of a corridor, station, bay or route is 1 to 40 lower-case letters, digits or hyphens, so that a bay has only one spelling.
- A corridor has 2 to 100 stations, each with 1 to 16 bays. A stop lasts from a second to an hour, and a run or a headway from a second to a day.
- A renamed bay keeps its place in each corridor's list, and bays of the same name at other stations keep that name. Its old name is retired even if no route used it, and stays so when the station's corridors are removed.

### Accounts
- A manager makes a planner by name alone, and two names can look alike, so they should check that the right person holds it.
- Someone who stops being a planner can't cancel their routes, which stay booked.
- A replaced manager who is then made a planner gets 409 `role_lowered` for a retry of a booking that they made as manager, and nothing is booked again.
- A join under a key with a member's name and a wrong password counts as a failed login, and is slowed down as one. It then gets what it would with no key, which is 400 if joining never accepts that name or password.
- Changing a password keeps the member's role and routes, and a change that's refused changes nothing. Two passwords that differ only in how their accents are encoded are the same, as they are when logging in.

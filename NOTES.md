# Notes

## Open questions about the spec
- Should a long reply be kept even when half of memory is in use (rule 7)? It would take room from later bookings, which would get 507 sooner, so it isn't.

## Rules that must always hold
1. Two buses are never in one bay in the same second, however rarely their patterns coincide. That includes two buses of one route, where its periods meet too, and a trip that runs past midnight into the next day's service.
2. A route uses the same bay at a station all day, in all of its periods.
3. I get the timetable that I asked for: my stops, and every period's frequency and hours, with the manager's bays, running times and stopping times.
4. My route is refused only if no allowed shift fits, with any choice of bays. The collision that I'm shown is real, and the offer is the nearest that fits.
5. Once my route is booked, its timetable stays as it is, even after a crash, until I or a manager cancel it. Only a bay's name may change in it, and only when a manager renames that bay.
6. Only a manager changes a corridor or renames a bay, and only those whom a manager has made planners book routes.
7. If I send a booking that succeeded again, while its `Idempotency-Key` is remembered and I'm still a planner, I get my first reply and nothing changes, whatever has since happened to routes and corridors. But if that reply was over 2,000 bytes, and half of the server's memory was in use when I first got it, I get 409 `already_done`, and still nothing changes.
8. A replaced manager has none of a manager's rights, and no start leaves a service that had a manager without one.
9. Once I change my password, neither the old one nor any earlier token gets anyone in.
10. A request in the old form, with no `periods`, gets the same trips, bays, collision and offer as it did before routes had periods.
11. A rename cancels none of my routes, and moves none of my buses by a second.
12. A rename happens whole or not at all, even through a crash, and one that's refused changes nothing.
13. Saving a corridor never brings back a retired name, even after a crash.
14. A preview never cancels or changes my route.
15. Joining never gets anyone into my account without my present password.

## Other rules
- Every route runs every day, and every day has 86,400 seconds, as in Bogotá, which has no daylight saving.
- A bay needs no gap between two buses, so one may pull in during the second in which another pulls out. A manager who wants a margin adds it to the stopping time.
- A new route never moves a booked one.
- A route has 1 to 12 periods, in running order. Each begins the first time that its `from` comes round, at or after the end of the one before, and the last ends at most 24 hours after the first begins. The route has one shift for all of them, counts as one route, and is booked and canceled whole.
- A shift is less than every period's headway and length, whatever `max_shift_seconds` says. So a route every 5 minutes from 05:00 is refused if its bay is full until 05:10.
- An `until` of "24:00" or "24:00:00" is treated just as "00:00" is, in replies too. A later time, or a `from` of "24:00", gets 400.
- No bus leaves its first stop at its period's `until` or later, so a shift may cost a period its last trip. If `until` equals `from`, the period lasts all day, and so has to be the only one.
- Each period starts afresh, every day. If its headway doesn't divide its length, the gap from its last bus to the first of a period that follows at once is shorter, or longer if a shift cost it a trip. That gap has to fit too.
- A bus holds a bay at its first and last stops too. At a station that it passes, it holds none and loses no time.
- The smallest shift that fits is chosen, and then at each stop the first bay in the manager's list that's free all day.
- The first collision is that of the route as it was asked for, with no shift. It's the earliest one that no choice of bays avoids, and may be between two of the route's own buses.
- A nearby frequency changes one period's headway, by the fewest whole seconds with which the whole route fits. That's at most half of the headway that was asked for, and at most ten minutes. On a tie, a lengthening wins, since it needs no more buses, and then the earlier period.
- A nearby frequency keeps the stops, the hours, the other periods and `max_shift_seconds`. Its shift is limited by its own headways, and not by the one that it replaces. It isn't held for the planner, and `nearby` is null if none fits.
- A route's name is unique across all corridors.
- A route is changed by canceling it and booking again, and another planner may take the slot in between.
- Anyone who can reach the service may join, and read the corridors and timetables. A manager makes a planner by name alone, so they should check that the right person holds it.
- If `MANAGER_NAME` names a manager at a start, whether just added or already there, every other manager becomes a plain member before any request is served. Their routes stay booked. If it's unset, or names a member who isn't a manager, or the account can't be made, nobody's role changes.
- A retry of a booking that was made before routes had periods gets its first reply, and so no `periods`.
- A renamed bay keeps its place in each corridor's list, and bays of the same name at other stations keep that name. Its old name is retired even if no route used it, and stays so when the station's corridors are removed.
- A retry of a booking that was made before a rename gets its first reply, and so the bay's old name (rule 7).
- A period takes only `from`, `until` and `headway_seconds`, so one that's sent back from a timetable gets 400 if it still has its `trip_count`.
- A replaced manager who is then made a planner gets 409 `role_lowered` for a retry of a booking that they made as manager, and nothing is booked again.
- A join under a key with a member's name and a wrong password counts as a failed login, and is slowed down as one. It then gets what it would with no key, which is 400 if joining never accepts that name or password.
- Changing a password keeps the member's role and routes. A wrong old password, or a new one that joining would refuse or that's the same as the old one, changes nothing. Two passwords that differ only in how their accents are encoded are the same, as they are when logging in.
- A manager can do all that a planner can. Someone who stops being a planner can't cancel their routes, which stay booked.
- The name of a corridor, station, bay or route is 1 to 40 lower-case letters, digits or hyphens, so that a bay has only one spelling.
- There may be 1,000 corridors and 1,000 routes. A corridor has 2 to 100 stations, each with 1 to 16 bays. A stop lasts from a second to an hour, and a run or a headway from a second to a day.
- A preview doesn't mind a name that's taken, or the limit of 1,000 routes, so booking the same route may still be refused.
- If a route, a corridor or a planner changes while a booking finds room, it searches again, and every other write and login waits for that. On an extreme network, many bookings at once can get 503 after 30 s, and one search of over 20 s gets 422 `over_cpu`. Either can be sent again under its `Idempotency-Key`.

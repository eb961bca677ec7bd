# Notes

## Open questions about the spec
- **Does service differ by day of the week?** The spec only speaks of "the next day's service". Every route runs every day, and every day has 86,400 seconds, as in Bogotá, which has no daylight saving.
- **How near is "a nearby frequency"?** It's the closest headway, in whole seconds, that is at most half of the one asked for away from it, and at most ten minutes away. On a tie it's the longer one, which needs no more buses.
- **May a new route move one that's booked?** No. Only the new route's departures are shifted, since a booked timetable may have been published.
- **Does a bay need a gap between two buses?** No. A bus may pull in during the second in which another pulls out. A manager who wants a margin adds it to the stopping time.

## Rules that must always hold
1. Two buses are never in one bay in the same second, however rarely their patterns coincide. That includes two buses of one route, and a trip that runs past midnight into the next day's service.
2. A route uses the same bay at a station all day.
3. I get the timetable that I asked for: my stops, my frequency and my hours, with the manager's bays, running times and stopping times.
4. My route is refused only if no starting offset and choice of bays fits. The collision that I'm shown is real, and the frequency that I'm offered fits.
5. Once my route is booked, its timetable stays as it is, even after a crash, until I or a manager cancel it.
6. Only a manager changes a corridor, and only those whom a manager has made planners book routes.

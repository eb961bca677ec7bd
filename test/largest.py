#!/usr/bin/env python3
"""Sends the largest corridor through every route, and makes the search do its most work."""
import sys
from concurrent.futures import ThreadPoolExecutor

sys.dont_write_bytecode = True
from server import Server, all_day_route, largest_corridor, long_name, twelve_period_route

with Server() as server:
    corridor = largest_corridor(dwell=1)
    server.expect(201, "PUT", "/corridors/largest", corridor)
    assert server.expect(200, "GET", "/corridors/largest") == corridor

    # A bus in every second of the day.
    assert server.expect(201, "POST", "/routes", all_day_route("solid", 1))["trip_count"] == 86_400
    last_page = server.expect(200, "GET", "/routes/solid/trips?from=86200&limit=200")
    assert len(last_page["trips"]) == 200 and last_page["next"] is None
    server.expect(200, "PUT", "/corridors/largest", corridor)
    server.expect(409, "DELETE", "/corridors/largest")
    server.expect(204, "DELETE", "/routes/solid")
    assert server.expect(201, "POST", "/routes", twelve_period_route("solid", 1))["trip_count"] == 86_400
    assert server.expect(200, "GET", "/routes/solid/trips?from=86200&limit=200") == last_page
    server.expect(204, "DELETE", "/routes/solid")

    first_reply = server.expect(201, "POST", "/routes", all_day_route("new", 1_201), key="k1")
    server.expect(204, "DELETE", "/routes/new")

    # Every bay has a little traffic, and only the last station is full. So each nearby headway
    # fits at the 99 stops before it.
    for i in range(16):
        server.expect(201, "POST", "/routes", all_day_route(f"light-{i}", 7_200, max_shift_seconds=0))
    last = dict(corridor["stations"][-1], dwell_seconds=3_599)
    server.expect(201, "PUT", "/corridors/depot", {"stations": [dict(last, name="yard", run_seconds=0), last]})
    for i in range(16):
        parked = all_day_route(f"parked-{i}", 3_600, corridor="depot", stops=["yard", long_name(99)])
        server.expect(201, "POST", "/routes", parked)

    refusal = server.expect(409, "POST", "/previews", all_day_route("new", 1_201))
    assert refusal["collision"]["station"] == long_name(0) and refusal["nearby"] is None

    # Twelve periods have twelve times as many nearby headways to try.
    assert server.expect(409, "POST", "/routes", twelve_period_route("new", 1_201))["nearby"] is None

    # It's refused the same way when other changes are saved during its search.
    with ThreadPoolExecutor(1) as pool:
        booking = pool.submit(server.expect, 409, "POST", "/routes", all_day_route("new", 1_201))
        while not booking.done():
            server.expect(200, "PUT", "/corridors/largest", corridor)
        assert booking.result() == refusal

    # Retries of the booking that once succeeded get its reply. This many searches would get 503.
    with ThreadPoolExecutor(100) as pool:
        retry = lambda _: server.expect(201, "POST", "/routes", all_day_route("new", 1_201), key="k1")
        assert all(reply == first_reply for reply in pool.map(retry, range(100)))

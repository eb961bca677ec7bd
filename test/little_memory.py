#!/usr/bin/env python3
"""Retries writes on a server with little memory, which a scene can't limit."""
import os
import sys

sys.dont_write_bytecode = True
from server import Server, all_day_route, largest_corridor, long_name, twelve_period_route


def retry_after_many_bookings(server):
    ann, bob = server.planner("ann"), server.planner("bob")
    stations = [
        {"name": f"s{i}", "bays": ["x"], "run_seconds": 120 if i else 0, "dwell_seconds": 30} for i in range(100)
    ]
    server.expect(201, "PUT", "/corridors/long", {"stations": stations})
    stops = [station["name"] for station in stations]
    route = {"name": "all", "corridor": "long", "stops": stops, "headway_seconds": 300, "from": "05:00", "until": "23:00"}
    for i in range(4_000):
        ann.expect(201, "POST", "/routes", route, key=f"k{i}")
        ann.expect(204, "DELETE", "/routes/all")

    route.update(name="some", stops=stops[:20])
    first_reply = bob.expect(201, "POST", "/routes", route, key="k")
    assert bob.expect(201, "POST", "/routes", route, key="k") == first_reply
    assert bob.all_pages("/routes", "routes") == [first_reply]
    bob.expect(204, "DELETE", "/routes/some")
    assert bob.expect(201, "POST", "/routes", route, key="k") == first_reply
    assert bob.all_pages("/routes", "routes") == []


def send_twice(server, status, *request, key):
    assert server.expect(status, *request, key=key) == server.expect(status, *request, key=key)


def retry_the_longest_replies(server):
    """The replies to each kind of write add up to more than half of the memory."""
    corridor = largest_corridor(dwell=1)
    server.expect(201, "PUT", "/corridors/largest", corridor)
    for i in range(500):
        send_twice(server, 200, "PUT", "/corridors/largest", corridor, key=f"save-{i}")
    for i in range(15, 515):
        rename = {"station": long_name(0), "bay": long_name(i), "new_name": long_name(i + 1)}
        send_twice(server, 200, "POST", "/corridors/largest/rename-bay", rename, key=f"rename-{i}")
    server.expect(200, "PUT", "/corridors/largest", largest_corridor(dwell=1, bay_count=1))
    for i in range(1_600):
        send_twice(server, 201, "POST", "/routes", twelve_period_route("all", 1_440), key=f"book-{i}")
        send_twice(server, 204, "DELETE", "/routes/all", key=f"cancel-{i}")


def retry_with_half_of_memory_full(server):
    """This is the limit that README.md gives."""
    for name in ["largest", *range(550)]:
        server.expect(201, "PUT", f"/corridors/{name}", largest_corridor(dwell=1))

    route = all_day_route("all", 300)
    first_reply = server.expect(201, "POST", "/routes", route, key="long")
    for booked in [[first_reply], []]:
        assert server.expect(409, "POST", "/routes", route, key="long")["error"] == "already_done"
        assert server.all_pages("/routes", "routes") == booked
        server.expect(204 if booked else 404, "DELETE", "/routes/all")

    send_twice(server, 201, "POST", "/routes", dict(route, stops=route["stops"][:7]), key="short")


for check, memory in [
    (retry_with_half_of_memory_full, "128M"),
    (retry_the_longest_replies, "64M"),
    (retry_after_many_bookings, "128M"),
]:
    os.environ.update(STET_MEMORY=memory, DATA=check.__name__)
    with Server() as server:
        check(server)

#!/usr/bin/env python3
"""Retries writes on a server with little memory, which a scene can't limit."""
import os
import sys

sys.dont_write_bytecode = True
from server import Server


def retry_after_many_bookings(server):
    ann, bob = server.planner("ann"), server.planner("bob")
    stations = [
        {"name": f"s{i}", "bays": ["x"], "run_seconds": 120 if i else 0, "dwell_seconds": 30} for i in range(100)
    ]
    server.expect(201, "PUT", "/corridors/long", {"stations": stations})
    stops = [station["name"] for station in stations]
    route = {"name": "all", "corridor": "long", "stops": stops, "headway_seconds": 300, "from": "05:00", "until": "23:00"}
    for i in range(4_000):
        ann.expect(201, "POST", "/routes", route, key=f"k{i}")
        ann.expect(204, "DELETE", "/routes/all")

    route.update(name="some", stops=stops[:20])
    first_reply = bob.expect(201, "POST", "/routes", route, key="k")
    assert bob.expect(201, "POST", "/routes", route, key="k") == first_reply
    assert bob.all_pages("/routes", "routes") == [first_reply]
    bob.expect(204, "DELETE", "/routes/some")
    assert bob.expect(201, "POST", "/routes", route, key="k") == first_reply
    assert bob.all_pages("/routes", "routes") == []


for check in [retry_after_many_bookings]:
    os.environ.update(STET_MEMORY="128M", DATA=check.__name__)
    with Server() as server:
        check(server)

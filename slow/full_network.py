#!/usr/bin/env python3
"""Fills the largest corridor with as many routes as there can be, and then with as many buses.
It takes about four minutes. Run it in an empty folder, with PROGRAM and PORT set."""
import os
import sys

sys.dont_write_bytecode = True
sys.path.append(os.path.join(os.path.dirname(__file__), "..", "test"))
from server import Server, all_day_route, largest_corridor, twelve_period_route

with Server() as server:
    for count, bays, dwell, headway, route in [
        (1_000, 16, 20, 1_350, all_day_route),
        (1_000, 16, 20, 1_440, twelve_period_route),
        (1_000, 1, 1, 1_440, twelve_period_route),
        (32, 16, 1, 2, all_day_route),
    ]:
        corridor = largest_corridor(dwell, bays)
        server.expect(201, "PUT", "/corridors/largest", corridor)
        for i in range(count):
            server.expect(201, "POST", "/routes", route(f"r{i}", headway))

        server.crash_and_restart()
        assert len(server.all_pages("/routes", "routes")) == count
        for asked in [all_day_route("new", 1_201), twelve_period_route("new", 1_201)]:
            assert server.expect(409, "POST", "/routes", asked)["error"] == "no_room"

        corridor["stations"][0]["bays"] = corridor["stations"][0]["bays"][::-1]
        server.expect(200, "PUT", "/corridors/largest", corridor)
        assert len(server.expect(409, "DELETE", "/corridors/largest")["routes"]) == count
        for i in range(count):
            server.expect(204, "DELETE", f"/routes/r{i}")
        server.expect(204, "DELETE", "/corridors/largest")

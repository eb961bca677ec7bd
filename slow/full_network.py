#!/usr/bin/env python3
"""Fills the largest corridor with as many routes as there can be, and then with as many buses.
It takes about two minutes. Run it in an empty folder, with PROGRAM and PORT set."""
import os
import sys

sys.dont_write_bytecode = True
sys.path.append(os.path.join(os.path.dirname(__file__), "..", "test"))
from server import Server, all_day_route, largest_corridor

with Server() as server:
    for count, dwell, headway in [(1_000, 20, 1_350), (32, 1, 2)]:
        corridor = largest_corridor(dwell)
        server.expect(201, "PUT", "/corridors/largest", corridor)
        for i in range(count):
            server.expect(201, "POST", "/routes", all_day_route(f"r{i}", headway))

        server.crash_and_restart()
        assert len(server.all_pages("/routes", "routes")) == count
        assert server.expect(409, "POST", "/routes", all_day_route("new", 1_201))["error"] == "no_room"

        corridor["stations"][0]["bays"] = corridor["stations"][0]["bays"][::-1]
        server.expect(200, "PUT", "/corridors/largest", corridor)
        assert len(server.expect(409, "DELETE", "/corridors/largest")["routes"]) == count
        for i in range(count):
            server.expect(204, "DELETE", f"/routes/r{i}")
        server.expect(204, "DELETE", "/corridors/largest")

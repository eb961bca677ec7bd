#!/usr/bin/env python3
"""Renames a bay that 1,000 of the largest corridors share, in one change, and kills the server."""
import sys

sys.dont_write_bytecode = True
from server import Server, largest_corridor, long_name, twelve_period_route


def rename_shared_bay(route_count):
    with Server() as server:
        # The last station has one bay, so every route uses it.
        corridor = largest_corridor(dwell=1)
        last = corridor["stations"][-1]
        last["bays"] = [long_name(0)]
        for i in range(1_000):
            server.expect(201, "PUT", f"/corridors/{long_name(i)}", corridor)
        for i in range(route_count):
            server.expect(201, "POST", "/routes", twelve_period_route(long_name(i), 1_440, corridor=long_name(i)))
        timetables = server.all_pages("/routes", "routes")

        rename = {"station": last["name"], "bay": long_name(0), "new_name": long_name("new")}
        last["bays"] = [rename["new_name"]]
        assert server.expect(200, "POST", f"/corridors/{long_name(0)}/rename-bay", rename) == corridor

        server.crash_and_restart()
        for timetable in timetables:
            timetable["stops"][-1]["bay"] = rename["new_name"]
        assert server.all_pages("/routes", "routes") == timetables
        for i in range(1_000):
            assert server.expect(200, "GET", f"/corridors/{long_name(i)}") == corridor


if __name__ == "__main__":
    rename_shared_bay(route_count=10)

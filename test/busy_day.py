#!/usr/bin/env python3
"""Books a busy corridor from several connections at once, and kills the server. Then it replays
the published trips second by second, using nothing but the API's replies."""
import random
import sys
from concurrent.futures import ThreadPoolExecutor

sys.dont_write_bytecode = True
from server import Server

DAY = 86_400
rng = random.Random(1)

STATIONS = [
    {
        "name": f"station-{i}",
        "bays": ["a", "b", "c"][: rng.randint(1, 3)],
        "run_seconds": rng.randint(50, 150) if i else 0,
        "dwell_seconds": rng.randint(15, 35),
    }
    for i in range(25)
]


def seconds(clock_time):
    hour, minute, second = map(int, clock_time[:8].split(":"))
    return int(clock_time[8:] or 0) * DAY + hour * 3_600 + minute * 60 + second


def draw_request(number):
    start, end = rng.choice([("04:30", "23:30"), ("22:00", "02:00"), ("00:00", "05:00"), ("03:00", "03:00")])
    return {
        "name": f"r{number}",
        "corridor": "trunk",
        "stops": [STATIONS[i]["name"] for i in sorted(rng.sample(range(25), rng.randint(2, 12)))],
        "headway_seconds": rng.choice([180, 240, 300, 360, 420, 600, 601, 900]),
        "from": start,
        "until": end,
    }


def book(server, request):
    """Returns the request and its timetable, taking the nearby frequency if it has to."""
    status, reply = server.call("POST", "/routes", request)
    if status == 409 and reply["nearby"]:
        request = dict(request, headway_seconds=reply["nearby"]["headway_seconds"])
        status, reply = server.call("POST", "/routes", request)
    assert status == 201 or reply["error"] == "no_room", reply
    return (request, reply) if status == 201 else None


def expected_stays(request, shift):
    """Yields each trip's list of (station, arrival, departure)."""
    start, end = seconds(request["from"] + ":00"), seconds(request["until"] + ":00")
    for departure in range(start + shift, end if end > start else end + DAY, request["headway_seconds"]):
        stays = []
        for station in STATIONS:
            if stays:
                departure += station["run_seconds"]
            if station["name"] in request["stops"]:
                departure += station["dwell_seconds"] if stays else 0
                stays.append((station["name"], departure - station["dwell_seconds"], departure))
        yield stays


with Server() as server:
    server.expect(201, "PUT", "/corridors/trunk", {"stations": STATIONS})
    requests = [draw_request(number) for number in range(80)]
    with ThreadPoolExecutor(4) as pool:
        booked = [it for it in pool.map(lambda request: book(server, request), requests) if it]
    print(f"{len(booked)} of {len(requests)} routes were booked")
    assert 10 < len(booked) < len(requests)

    server.crash_and_restart()
    timetables = sorted((timetable for _, timetable in booked), key=lambda it: it["name"])
    assert server.all_pages("/routes", "routes") == timetables

    taken = set()
    for request, timetable in booked:
        trips = [trip["stops"] for trip in server.all_pages(f"/routes/{request['name']}/trips", "trips")]
        stays = [[(s["station"], seconds(s["arrives"]), seconds(s["departs"])) for s in trip] for trip in trips]
        assert stays == list(expected_stays(request, timetable["shift_seconds"]))

        bays = [stop["bay"] for stop in timetable["stops"]]
        assert all([stop["bay"] for stop in trip] == bays for trip in trips)
        for trip in stays:
            for bay, (station, arrival, departure) in zip(bays, trip):
                for second in range(arrival, departure):
                    assert (station, bay, second % DAY) not in taken, (request["name"], station, second)
                    taken.add((station, bay, second % DAY))

#!/usr/bin/env python3
"""Books a busy corridor from several connections at once, and kills the server. Then it replays
the published trips second by second, using nothing but the API's replies."""
import random
import sys
from concurrent.futures import ThreadPoolExecutor

sys.dont_write_bytecode = True
from server import Server

DAY = 86_400
rng = random.Random(1)

STATIONS = [
    {
        "name": f"station-{i}",
        "bays": ["a", "b", "c"][: rng.randint(1, 3)],
        "run_seconds": rng.randint(50, 150) if i else 0,
        "dwell_seconds": rng.randint(15, 35),
    }
    for i in range(25)
]


def seconds(clock_time):
    hour, minute, second = map(int, (clock_time + ":00")[:8].split(":"))
    return int(clock_time[8:] or 0) * DAY + hour * 3_600 + minute * 60 + second


HOURS = [
    [("04:30", "23:30")],
    [("22:00", "02:00")],
    [("00:00", "05:00")],
    [("03:00", "03:00")],
    [("05:00", "09:00"), ("09:00", "16:00"), ("16:00", "20:00"), ("20:00", "05:00")],
    [("16:00", "19:00"), ("23:00", "00:30"), ("06:00", "09:00")],
]


def draw_request(number):
    """Returns a request, which has no `periods` if it has just one."""
    periods = [
        {"from": start, "until": end, "headway_seconds": rng.choice([180, 240, 300, 360, 420, 600, 601, 900])}
        for start, end in rng.choice(HOURS)
    ]
    return {
        "name": f"r{number}",
        "corridor": "trunk",
        "stops": [STATIONS[i]["name"] for i in sorted(rng.sample(range(25), rng.randint(2, 12)))],
        **(periods[0] if len(periods) == 1 else {"periods": periods}),
    }


def book(server, request):
    """Returns the request and its timetable, taking the nearby frequency if it has to."""
    status, reply = server.call("POST", "/routes", request)
    if status == 409 and reply["nearby"]:
        if "periods" in request:
            fields = ["from", "until", "headway_seconds"]
            request = dict(request, periods=[{f: it[f] for f in fields} for it in reply["nearby"]["periods"]])
        else:
            request = dict(request, headway_seconds=reply["nearby"]["headway_seconds"])
        status, reply = server.call("POST", "/routes", request)
    assert status == 201 or reply["error"] == "no_room", reply
    return (request, reply) if status == 201 else None


def expected_departures(request, shift):
    end = 0
    for period in request.get("periods", [request]):
        start = end + (seconds(period["from"]) - end) % DAY
        end = start + 1 + (seconds(period["until"]) - start - 1) % DAY
        yield from range(start + shift, end, period["headway_seconds"])


def expected_stays(request, shift):
    """Yields each trip's list of (station, arrival, departure)."""
    for departure in expected_departures(request, shift):
        stays = []
        for station in STATIONS:
            if stays:
                departure += station["run_seconds"]
            if station["name"] in request["stops"]:
                departure += station["dwell_seconds"] if stays else 0
                stays.append((station["name"], departure - station["dwell_seconds"], departure))
        yield stays


with Server() as server:
    server.expect(201, "PUT", "/corridors/trunk", {"stations": STATIONS})
    requests = [draw_request(number) for number in range(80)]
    with ThreadPoolExecutor(4) as pool:
        booked = [it for it in pool.map(lambda request: book(server, request), requests) if it]
    print(f"{len(booked)} of {len(requests)} routes were booked")
    assert 10 < len(booked) < len(requests)
    assert any("periods" in request for request, _ in booked)

    server.crash_and_restart()
    timetables = sorted((timetable for _, timetable in booked), key=lambda it: it["name"])
    assert server.all_pages("/routes", "routes") == timetables

    taken = set()
    for request, timetable in booked:
        trips = [trip["stops"] for trip in server.all_pages(f"/routes/{request['name']}/trips", "trips")]
        stays = [[(s["station"], seconds(s["arrives"]), seconds(s["departs"])) for s in trip] for trip in trips]
        assert stays == list(expected_stays(request, timetable["shift_seconds"]))

        bays = [stop["bay"] for stop in timetable["stops"]]
        assert all([stop["bay"] for stop in trip] == bays for trip in trips)
        for trip in stays:
            for bay, (station, arrival, departure) in zip(bays, trip):
                for second in range(arrival, departure):
                    assert (station, bay, second % DAY) not in taken, (request["name"], station, second)
                    taken.add((station, bay, second % DAY))

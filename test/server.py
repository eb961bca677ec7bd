"""Starts the built server and calls it, for the scripts in test/ and slow/."""
import copy
import http.client
import json
import os
import subprocess
import time

MANAGER = {"name": "marta", "password": "a long password"}


class Server:
    """Runs $PROGRAM on $PORT, with its data in the current folder, and calls it as the manager."""

    def __enter__(self):
        self.token = None
        self.start()
        self.token = self.expect(200, "POST", "/login", MANAGER)["token"]
        return self

    def __exit__(self, *_):
        self.process.terminate()
        assert self.process.wait(30) == 0, "the server didn't stop cleanly"

    def start(self):
        env = dict(os.environ, MANAGER_NAME=MANAGER["name"], MANAGER_PASSWORD=MANAGER["password"])
        with open("server.log", "a") as log:
            self.process = subprocess.Popen(
                [os.environ["PROGRAM"]], env=env, stdout=subprocess.PIPE, stderr=log
            )
        assert self.process.stdout.readline(), "the server didn't start"

    def crash_and_restart(self):
        self.process.kill()
        self.process.wait()
        self.start()

    def planner(self, name):
        """Adds a planner, and returns a copy of this that calls as them."""
        client = copy.copy(self)
        client.token = None
        client.token = client.expect(200, "POST", "/join", dict(MANAGER, name=name))["token"]
        self.expect(204, "PUT", f"/planners/{name}")
        return client

    def call(self, method, path, body=None, key=None):
        headers = {"content-type": "application/json"}
        if self.token:
            headers["authorization"] = f"Bearer {self.token}"
        if key:
            headers["idempotency-key"] = key
        connection = http.client.HTTPConnection("127.0.0.1", int(os.environ["PORT"]), timeout=60)
        try:
            connection.request(method, path, body and json.dumps(body), headers)
            response = connection.getresponse()
            return response.status, json.loads(response.read() or "null")
        finally:
            connection.close()

    def expect(self, status, method, path, body=None, key=None):
        began = time.monotonic()
        actual, reply = self.call(method, path, body, key)
        assert actual == status, (method, path, actual, str(reply)[:300])
        if (seconds := time.monotonic() - began) > 0.25:
            print(f"{method} {path}: {seconds:.2f} s")
        return reply

    def all_pages(self, path, field):
        items, query = [], ""
        while True:
            page = self.expect(200, "GET", f"{path}?limit=200{query}")
            items += page[field]
            if page["next"] is None:
                return items
            query = f"&from={page['next']}"


def long_name(number):
    return str(number).rjust(40, "x")


def largest_corridor(dwell, bay_count=16):
    bays = [long_name(bay) for bay in range(bay_count)]
    return {
        "stations": [
            {"name": long_name(i), "bays": bays, "run_seconds": 100 if i else 0, "dwell_seconds": dwell}
            for i in range(100)
        ]
    }


def all_day_route(name, headway, **changes):
    """A request for a route that stops everywhere on the largest corridor."""
    return {
        "name": name,
        "corridor": "largest",
        "stops": [long_name(i) for i in range(100)],
        "headway_seconds": headway,
        "from": "00:00",
        "until": "00:00",
        **changes,
    }


def twelve_period_route(name, headway, **changes):
    """The same, with the day in periods of two hours."""
    route = all_day_route(name, headway, **changes)
    del route["from"], route["until"], route["headway_seconds"]
    route["periods"] = [
        {"from": f"{hour:02}:00", "until": f"{hour + 2:02}:00", "headway_seconds": headway}
        for hour in range(0, 24, 2)
    ]
    return route

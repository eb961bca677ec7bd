// What the corridor manager supplies: stations in the order that buses reach them, with their bays,
// running times and stopping times.
import json { Json }

// A name has only one spelling, so that nobody takes one bay for two.
pub type Name = Text where is_name(it), "must be 1 to 40 lower-case letters, digits or hyphens"

fn is_name(text: Str) -> Bool {
  1 <= text.size <= 40 and text.bytes.all(c => c is 'a'..='z' | '0'..='9' | '-')
}

pub type DwellSeconds = Int where 1 <= it <= 3_600
pub type RunSeconds = Int where 0 <= it <= 86_400

pub type Bays = List<Name>
  where 1 <= it.size <= 16 and are_distinct(it), "must list 1 to 16 different bays"

// `run_seconds` is the running time from the station before, and `dwell_seconds` is how long a bus
// that stops here holds its bay.
pub data Station is Json {
  name: Name,
  bays: Bays,
  run_seconds: RunSeconds,
  dwell_seconds: DwellSeconds,
}

pub type Stations = List<Station>
  where 2 <= it.size <= 100, "must list 2 to 100 stations",
    are_distinct(it.map(station => station.name)), "can't list a station twice",
    every i, station in it { (station.run_seconds == 0) == (i == 0) },
    "must have run_seconds of 0 at the first station, and over 0 at the others"

// One direction of travel.
pub data Corridor is Json { stations: Stations }

pub fn Corridor.has_bay(self, station: Name, bay: Name) -> Bool {
  claim result == @bays_at(station).has(bay)

  @stations.any(it => it.name == station and it.bays.has(bay))
}

// A route may start at any station, and so the longest one sets this range.
pub type TripSecond = Int where -3_600 <= it <= 100 * (86_400 + 3_600)

// When a bus holds a bay, in seconds after it leaves its first stop. It arrives at that one before
// it leaves, so there `arrives_after` is negative.
pub data Timing { arrives_after: TripSecond, dwell: DwellSeconds }

// A station where a route stops, with the bays that it could use.
pub data Stop { station: Name, bays: Bays, timing: Timing }

// The name at this position isn't that of a station after the stop before it.
pub data MisplacedStop { position: Int }

// Where the station is in the list, or -1 if it isn't there.
pub spec fn Corridor.position(self, name: Name) -> Int {
  claim -1 <= result < @stations.size
  claim every i, station in @stations { (station.name == name) == (result == i) }

  @stations.find_where(station => station.name == name) else -1
}

pub spec fn Corridor.has_in_order(self, names: [Name]) -> Bool {
  every i in 0..names.size {
    @position(names[i]) >= 0 and (i == 0 or @position(names[i - 1]) < @position(names[i]))
  }
}

pub spec fn Corridor.bays_at(self, name: Name) -> [Name] {
  if @position(name) < 0 { [] } else { @stations[@position(name)].bays }
}

pub spec fn Corridor.dwell_at(self, name: Name) -> Int {
  if @position(name) < 0 { 0 } else { @stations[@position(name)].dwell_seconds }
}

// How long a bus that never stops takes to get here from the corridor's start.
pub spec fn Corridor.run_to(self, name: Name) -> Int {
  @stations[..@position(name) + 1].sum(station => station.run_seconds)
}

// When a bus that stops at these stations gets to one of them. It leaves the first at 0.
pub spec fn Corridor.arrival(self, names: [Name], stop: Int) -> Int {
  require 0 <= stop < names.size

  if stop == 0 { return -@dwell_at(names[0]) }
  leaves_previous = @arrival(names, stop - 1) + @dwell_at(names[stop - 1])
  leaves_previous + @run_to(names[stop]) - @run_to(names[stop - 1])
}

pub spec fn Corridor.has_timing(self, names: [Name], stop: Int, timing: Timing) -> Bool {
  0 <= stop < names.size
    and timing.arrives_after == @arrival(names, stop)
    and timing.dwell == @dwell_at(names[stop])
}

pub spec fn Corridor.has_stops(self, names: [Name], stops: [Stop]) -> Bool {
  stops.size == names.size and every i, stop in stops {
    stop.station == names[i]
      and stop.bays == @bays_at(names[i])
      and @has_timing(names, i, stop.timing)
  }
}

// Times a bus that stops at just these stations. It loses no time at those that it passes.
pub fn Corridor.stops(self, names: [Name]) -> List<Stop> {
  claim never panics
  claim succeeds == @has_in_order(names)
  claim if succeeds { @has_stops(names, result) }

  // A bus is never due at a stop before it has left the one before.
  claim if succeeds {
    every i in 1..result.size {
      result[i].timing.arrives_after
        > result[i - 1].timing.arrives_after + result[i - 1].timing.dwell
    }
  }

  var stops = List<Stop>(), elapsed = 0
  for at, station in @stations {
    invariant every i, stop in stops {
      stop.station == names[i]
        and stop.bays == @bays_at(names[i])
        and @has_timing(names, i, stop.timing)
    }

    invariant @has_in_order(names[..stops.size])
    invariant if stops.last() is some(last) {
      @position(last.station) < at
        and elapsed
          == last.timing.arrives_after
            + last.timing.dwell
            + @stations[..at].sum(it => it.run_seconds)
            - @run_to(last.station)
    }

    invariant if @has_in_order(names) and stops.size < names.size {
      @position(names[stops.size]) >= at
    }

    elapsed += station.run_seconds
    if stops.size == names.size or station.name != names[stops.size] { continue }
    if stops.is_empty() { elapsed = -station.dwell_seconds }
    timing = Timing { arrives_after: elapsed, dwell: station.dwell_seconds }
    stops.push(Stop { station: station.name, bays: station.bays, timing })
    elapsed += station.dwell_seconds
  }

  if stops.size < names.size { fail MisplacedStop { position: stops.size } }
  stops
}

pub fn are_distinct(names: [Name]) -> Bool {
  every i in 0..names.size {
    every j in 0..i { names[i] != names[j] }
  }
}

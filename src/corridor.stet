// What the corridor manager supplies: stations in the order that buses reach them, with their bays,
// running times and stopping times.
import json { Json }

// A name has only one spelling, so that nobody takes one bay for two.
pub type Name = Text where is_name(it), "must be 1 to 40 lower-case letters, digits or hyphens"

fn is_name(text: Str) -> Bool {
  1 <= text.size <= 40 and text.bytes.all(c => c is 'a'..='z' | '0'..='9' | '-')
}

pub type DwellSeconds = Int where 1 <= it <= 3_600
pub type RunSeconds = Int where 0 <= it <= 86_400

pub type Bays = List<Name>
  where 1 <= it.size <= 16 and are_distinct(it), "must list 1 to 16 different bays"

// `run_seconds` is the running time from the station before, and `dwell_seconds` is how long a bus
// that stops here holds its bay.
pub data Station is Json {
  name: Name,
  bays: Bays,
  run_seconds: RunSeconds,
  dwell_seconds: DwellSeconds,
}

pub type Stations = List<Station>
  where 2 <= it.size <= 100, "must list 2 to 100 stations",
    are_distinct(it.map(station => station.name)), "can't list a station twice",
    every i, station in it { (station.run_seconds == 0) == (i == 0) },
    "must have run_seconds of 0 at the first station, and over 0 at the others"

// One direction of travel.
pub data Corridor is Json { stations: Stations }

pub fn are_distinct(names: [Name]) -> Bool {
  every i in 0..names.size {
    every j in 0..i { names[i] != names[j] }
  }
}

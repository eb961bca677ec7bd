// Reading and checking replies.
import server/scenarios { Reply }

// A timetable's shift, and its bays at the first two stops, as in "30 north x".
pub fn shift_and_bays(timetable: Reply) -> Text {
  (at_a, at_b) = (timetable.text_at("stops.0.bay"), timetable.text_at("stops.1.bay"))
  "{timetable.int_at("shift_seconds")} {at_a} {at_b}"
}

pub fn shift_and_trips(timetable: Reply) -> (Int, Int) {
  (timetable.int_at("shift_seconds"), timetable.int_at("trip_count"))
}

// One field of each of the periods that are at this path.
pub fn of_periods(reply: Reply, field: Str, path: Str = "periods") -> List<Int> {
  List.filled_by(reply.int_at("{path}.size"), i => reply.int_at("{path}.{i}.{field}"))
}

pub fn expect_renamed(reply: Reply, station: Str, bay: Str) {
  expect reply.status() == 409 and reply.text_at("error") == "renamed"
  expect reply.text_at("station") == station and reply.text_at("bay") == bay
}

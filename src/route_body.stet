// The body of a booking or a preview, in either of its forms.
import error
import json { Json }
import time
import ./corridor { Name }
import ./period { max_periods, Period, Periods }
import ./planning { RouteRequest, StopNames }
import ./seconds { day, Headway, Hours, SecondOfDay }

pub type ClockTime = time.TimeOfDay where it.ms == 0, "must be a whole second"
pub type EndTime = TimeOrMidnight where it.clock.ms == 0, "must be a whole second"

// A time of day whose midnight may also be written as 24:00.
pub data TimeOrMidnight { clock: time.TimeOfDay }

pub TimeOrMidnight is Shown {
  fn text(self) -> Text { "{@clock}" }
}

pub TimeOrMidnight is FromText {
  misfit = "must be a time of day, such as 09:30"
  fn read(text: Str) -> TimeOrMidnight? {
    clock = try time.TimeOfDay.parse(if text is "24:00" | "24:00:00" { "00:00" } else { text })
    TimeOrMidnight { clock }
  }
}

pub data ListedPeriod { from: ClockTime, until: EndTime, headway_seconds: Headway }

pub type ListedPeriods = List<ListedPeriod>
  where 1 <= it.size <= max_periods, "must list 1 to 12 periods"

// It has either `periods`, or the three fields of its only period.
pub data RouteBody {
  name: Name,
  corridor: Name,
  stops: StopNames,
  periods: ListedPeriods?,
  headway_seconds: Headway?,
  from: ClockTime?,
  until: EndTime?,
  max_shift_seconds: SecondOfDay = day - 1,
}

pub RouteBody is Json { null_is_none = false }

pub fn RouteBody.request(self) -> RouteRequest {
  claim if succeeds {
    result.name == @name
      and result.corridor == @corridor
      and result.stops == @stops
      and result.max_shift_seconds == @max_shift_seconds
      and @asks_for(result.periods)
  }

  claim every periods: Periods {
    if @asks_for(periods) { succeeds }
  }

  periods = error.check_field(
    "periods",
    in_running_order(@listed_periods()),
    "must be in running order, and end at most 24 hours after the first begins",
  )

  RouteRequest {
    name: @name,
    corridor: @corridor,
    stops: @stops,
    periods,
    max_shift_seconds: @max_shift_seconds,
  }
}

fn RouteBody.listed_periods(self) -> ListedPeriods {
  if @periods is some(listed) {
    if @headway_seconds is none and @from is none and @until is none { return listed }
    refusal = error.bad_request("can't be given with from, until or headway_seconds")
    fail error.with_field(refusal, "periods")
  }

  headway_seconds = error.check_field("headway_seconds", @headway_seconds, "is needed")
  from = error.check_field("from", @from, "is needed")
  until = error.check_field("until", @until, "is needed")
  [ListedPeriod { from, until, headway_seconds }]
}

spec fn seconds_since_midnight(clock: ClockTime) -> Int {
  clock.hour * 3_600 + clock.minute * 60 + clock.second
}

spec fn ListedPeriod.describes(self, period: Period) -> Bool {
  period.start % day == seconds_since_midnight(@from)
    and period.end % day == seconds_since_midnight(@until.clock)
    and period.headway == @headway_seconds
}

spec fn are_listed(periods: Periods, listed: ListedPeriods) -> Bool {
  periods.size == listed.size and every i in 0..listed.size { listed[i].describes(periods[i]) }
}

spec fn RouteBody.asks_for(self, periods: Periods) -> Bool {
  match (@periods, @from, @until, @headway_seconds) {
    (some(listed), none, none, none) => are_listed(periods, listed)
    (none, some(from), some(until), some(headway_seconds)) =>
      periods.size == 1 and ListedPeriod { from, until, headway_seconds }.describes(periods[0])
    else => false
  }
}

// Each period begins the first time that its `from` comes round, once the one before has ended.
// Returns none if they then take more than a day.
fn in_running_order(listed: ListedPeriods) -> Periods? {
  claim if result is some(periods) { are_listed(periods, listed) }
  claim every periods: Periods {
    if are_listed(periods, listed) { result == periods }
  }

  first_start = listed[0].hours().from
  var periods = List<Period>(), end: Int = first_start
  for at, period in listed {
    invariant periods.size == at and first_start <= end <= first_start + day
    invariant if at == 0 {
      end == first_start
    } else {
      end == periods[at - 1].end and periods[0].start == first_start
    }

    invariant every i in 0..at {
      listed[i].describes(periods[i])
        and periods[i].end <= end
        and every j in 0..i { periods[j].end <= periods[i].start }
    }

    invariant every other: Periods {
      if are_listed(other, listed) {
        every i in 0..at { other[i] == periods[i] }
      }
    }

    hours = period.hours()
    start = end + (hours.from - end).floor_mod(day)
    end = start + hours.length()
    if end > first_start + day { return none }
    periods.push(Period { start, end, headway: period.headway_seconds })
  }

  periods
}

fn ListedPeriod.hours(self) -> Hours {
  claim result.from == seconds_since_midnight(@from)
    and result.until == seconds_since_midnight(@until.clock)

  Hours { from: @from.ms_since_midnight() / 1_000, until: @until.clock.ms_since_midnight() / 1_000 }
}

// The basic words for time, which is always counted in whole seconds.

pub const day = 86_400

pub type SecondOfDay = Int where 0 <= it < day

// The time from one of a route's buses to the next.
pub type Headway = Int where 1 <= it <= day

// Operating hours, which include the second `from` but not the second `until`. They run past
// midnight if `until` is the earlier, and all day if the two are equal.
pub data Hours { from: SecondOfDay, until: SecondOfDay }

pub fn Hours.length(self) -> Int {
  claim 1 <= result <= day and (@from + result) % day == @until

  if @from < @until { @until - @from } else { @until + day - @from }
}

// The days that are played. His owner is home on Mondays, Wednesdays and Saturdays for six weeks,
// and the Monday after that is the last day.

pub const days_a_week = 3
pub const last_day = 18

pub type Day = Int where 0 <= it <= last_day

// The next day that's played. The last has none after it, and gives itself.
pub fn day_after(day: Day) -> Day { min(day + 1, last_day) }

// Weeks are counted from 1.
pub fn week_of(day: Day) -> Int { day / days_a_week + 1 }

pub fn weekday(day: Day) -> Str { ["Monday", "Wednesday", "Saturday"][day % days_a_week] }

// The first day is Monday, March 1.
pub fn date(day: Day) -> Text {
  of_march = 1 + days_since_start(day)
  if of_march <= 31 { "March {of_march}" } else { "April {of_march - 31}" }
}

pub fn days_since_start(day: Day) -> Int { 7 * (day / days_a_week) + [0, 2, 5][day % days_a_week] }

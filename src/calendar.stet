// Heating seasons. Each runs from July 1 to June 30, so every day is in exactly one.
import time { Date }

// A season is named by the year that it starts in, so 2026 is the winter of 2026-27.
pub type Season = Int where 2000 <= it <= 2999

pub fn first_day(season: Season) -> Date { Date { year: season, month: 7, day: 1 } }

pub fn last_day(season: Season) -> Date { Date { year: season + 1, month: 6, day: 30 } }

pub fn days(season: Season) -> List<Date> {
  claim every day: Date { result.has(day) == (season_of(day) == some(season)) }
  claim result.all_distinct(day => day)

  first_day(season).through(last_day(season))
}

// Returns none for a day that's before the first Season or after the last.
pub fn season_of(day: Date) -> Season? {
  claim every season: Season {
    (result == some(season)) == (first_day(season) <= day <= last_day(season))
  }

  Season.of(starting_year(day))
}

// The year of the latest July 1, on or before `day`.
pub fn starting_year(day: Date) -> Int {
  if day.month >= 7 { day.year } else { day.year - 1 }
}

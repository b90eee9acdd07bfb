// The date in the community, which decides what counts as the future.
import error
import settings
import time { Date }
import tzdata
import zone { Zone }
import ./calendar

pub fn zone_from_settings() -> Zone {
  name = settings.text("TIME_ZONE") else return Zone.new_utc()
  tzdata.load(name) else fail settings.invalid("TIME_ZONE", "isn't a zone such as America/Regina")
}

pub fn date_at(now: Moment) -> Date { settings.Given<Zone>.get().to_local(now).date }

// Checks the date of something that's said to have happened.
pub fn check_past_date(day: Date, today: Date) {
  error.check(day <= today, "That date is in the future.", code: "future_date")
  if calendar.season_of(day) is none {
    fail error.bad_request("That date is before July 2000.", code: "date_too_early")
  }
}

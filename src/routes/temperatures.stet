// The daily temperatures, which are the same for the whole community.
import error
import json { Json }
import time { Date }
import server/http { Request, Response, SignedIn, Staff }
import server/verbs { Verbs }
import /src/calendar { Season }
import /src/ledger/emergencies
import /src/local_time
import /src/state { database }
import /src/units { Celsius }
import /src/weather { Reading }

pub fn add_routes(edit router: http.Router<Text>) {
  router.read("GET /seasons/:season/temperatures", list)
  router.write("POST /temperatures", record)
}

data Day { date: Date, mean_c: Celsius, low_c: Celsius }
  where low_c <= mean_c, "can't have a low that's above its mean"

data Days is Json { days: List<Day> }

fn Days.check_past(self, today: Date) {
  for day in @days { local_time.check_past_date(day.date, today) }
}

fn list(_: SignedIn<Text>, request: Request, season: Season) -> Days {
  database.read(request, state => {
    rows = state.readings.all().from(calendar.first_day(season)).through(calendar.last_day(season))
    days = rows.to_list().map(((date, row)) => Day { date, mean_c: row.mean_c, low_c: row.low_c })
    Days { days }
  })
}

// Saves all of the days or none. A day that already has a reading is corrected.
fn record(staff: Staff<Text>, request: Request, sent: Days) -> Response {
  readings = Map.of(sent.days, day => (day.date, Reading { mean_c: day.mean_c, low_c: day.low_c }))
  error.check(readings.size == sent.days.size, "A day is listed twice.", code: "repeated_date")
  database.write(request, staff, (state, tx) => {
    sent.check_past(local_time.date_at(tx.now))
    emergencies.record_readings(edit state, readings)
    http.empty(204)
  })
}

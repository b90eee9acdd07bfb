// Spots the homes that use much more heat than their size and the cold explain.
import ./policy { Policy }
import ./units { DegreeDays, Kwh }
import ./usage { DayOfHeat }

// On milder days, cooking and hot water would pass for heat loss.
const min_cold: DegreeDays = 10
const min_days = 30

pub data Assessment { days: Int, used_kwh: Kwh, expected_kwh: Kwh } where expected_kwh > 0

fn known_heat(day: DayOfHeat) -> Kwh { day.total() - day.estimated_kwh }

// An estimate is never held against a home. But leaving it out makes the day look thrifty, so such
// a day only counts if the rest of its heat is already too much.
fn is_evidence(day: DayOfHeat) -> Bool {
  floor = if day.estimated_kwh > 0 { day.expected_kwh } else { 0 }
  day.has_reading and day.degree_days >= min_cold and known_heat(day) > floor
}

// Returns none if too little is known to judge the home.
pub fn assess(days: [DayOfHeat]) -> Assessment? {
  evidence = days.filter(is_evidence)
  if evidence.size < min_days { return none }
  Assessment {
    days: evidence.size,
    used_kwh: evidence.sum(known_heat),
    expected_kwh: evidence.sum(day => day.expected_kwh),
  }
}

pub fn Assessment.needs_check(self, terms: Policy) -> Bool {
  i128(@used_kwh.units) * 100 > i128(@expected_kwh.units) * terms.repair_threshold_percent
}

pub fn Assessment.percent_of_expected(self) -> Int {
  Int(i128(@used_kwh.units) * 100 / @expected_kwh.units)
}

// Spots the homes that use much more heat than their size and the cold explain.
import ./delivery { Fuel }
import ./policy { Policy }
import ./units { DegreeDays, Kwh }
import ./usage { DayOfHeat }

// On milder days, cooking and hot water would pass for heat loss.
const min_cold: DegreeDays = 10
const min_days = 30

pub data Assessment { days: Int, used_kwh: Kwh, expected_kwh: Kwh } where expected_kwh > 0

fn known_heat(day: DayOfHeat) -> Kwh { day.total() - day.estimated_kwh }

// An estimate is never held against a home. But leaving it out makes the day look thrifty, so such
// a day says nothing about the house unless the rest of its heat is already too much.
fn is_evidence(day: DayOfHeat) -> Bool {
  day.estimated_kwh == 0 or known_heat(day) > day.expected_kwh
}

// Returns none if too little is known to judge the home.
pub fn assess(days: [DayOfHeat], terms: Policy) -> Assessment? {
  heated =
    days.filter(day => day.has_reading and day.degree_days >= min_cold and known_heat(day) > 0)

  // The thrifty days are still added up, or an estimate would leave a home only its worst ones.
  whole_season = if heated.count(is_evidence) >= min_days { add_up(heated) } else { none }

  // A day on which one of its fuels went unreported looks thrifty too. So that those can't hide a
  // home, each fuel's days are also judged by themselves.
  var findings = Fuel.all.filter_map(fuel => add_up(heated.filter(day => day.knows(fuel))))
  if whole_season is some(found) { findings.push(found) }
  too_high = findings.filter(found => found.needs_check(terms))
  too_high.max_by(found => found.percent_of_expected()) else whole_season
}

fn add_up(evidence: [DayOfHeat]) -> Assessment? {
  if evidence.size < min_days { return none }
  Assessment {
    days: evidence.size,
    used_kwh: evidence.sum(known_heat),
    expected_kwh: evidence.sum(day => day.expected_kwh),
  }
}

pub fn Assessment.needs_check(self, terms: Policy) -> Bool {
  i128(@used_kwh.units) * 100 > i128(@expected_kwh.units) * terms.repair_threshold_percent
}

pub fn Assessment.percent_of_expected(self) -> Int {
  Int(i128(@used_kwh.units) * 100 / @expected_kwh.units)
}

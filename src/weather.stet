// Daily temperatures, and the degree days that they add up to.
import time { Date }
import ./policy { Policy }
import ./units { Celsius, DegreeDays }

pub data Reading { mean_c: Celsius, low_c: Celsius } where low_c <= mean_c

// The range follows from that of Celsius.
pub type DailyDegreeDays = DegreeDays where 0 <= it <= 150

// The mean temperature of each day that has a reading.
pub data Weather { means_c: Map<Date, Celsius> = Map() }

// A day with no reading, past or future, is taken to be a normal one for its month.
pub fn Weather.mean_on(self, day: Date, terms: Policy) -> Celsius {
  @means_c.get(day) else terms.normal_means_c[day.month - 1]
}

pub fn Weather.degree_days_on(self, day: Date, terms: Policy) -> DailyDegreeDays {
  below_base = terms.base_temperature_c - @mean_on(day, terms)
  DegreeDays.units(max(below_base.units, 0))
}

pub fn Weather.degree_days(self, days: [Date], terms: Policy) -> DegreeDays {
  DegreeDays.units(days.sum(day => @degree_days_on(day, terms).units))
}

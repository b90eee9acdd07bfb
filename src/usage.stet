// A home's useful heat on each day, from all of its fuels.
import json { Json }
import time { Date }
import ./calendar { Season }
import ./delivery { Fuel }
import ./heat
import ./history { History }
import ./supply { House, Span }
import ./units { DegreeDays, Kwh }

pub data DayOfHeat {
  date: Date,
  degree_days: DegreeDays,
  has_reading: Bool,
  expected_kwh: Kwh,
  oil_kwh: Kwh = 0,
  wood_kwh: Kwh = 0,
  electricity_kwh: Kwh = 0,
  // The part of the oil and wood that's from a stock which isn't yet known to be used up.
  estimated_kwh: Kwh = 0,
  // For each Fuel, whether a bill or a stock that's been used up covers the day.
  is_known: [Bool; 3] = [false; 3],
}

pub DayOfHeat is Json { skip is_known }

pub fn DayOfHeat.knows(self, fuel: Fuel) -> Bool { @is_known[Int(fuel)] }

pub fn DayOfHeat.total(self) -> Kwh { @oil_kwh + @wood_kwh + @electricity_kwh }

fn DayOfHeat.add(edit self, span: Span, share: Kwh) {
  match span.fuel {
    :oil => @oil_kwh += share
    :wood => @wood_kwh += share
    :electricity => @electricity_kwh += share
  }

  if span.is_estimate { @estimated_kwh += share } else { @is_known[Int(span.fuel)] = true }
}

// `known` is from every season, since spring's fuel is still being burned in the fall.
pub fn by_day(house: House, known: History, season: Season) -> List<DayOfHeat> {
  var days = calendar.days(season).map(date => {
    degree_days = house.cold_on(date)
    expected_kwh = house.expected_heat(degree_days, date)
    DayOfHeat { date, degree_days, has_reading: house.winter.means_c.has(date), expected_kwh }
  })

  (first, last) = (calendar.first_day(season), calendar.last_day(season))
  for span in house.spans(known) {
    if span.last < first or span.first > last { continue }
    cold = span.first.through(span.last).map(date => house.cold_on(date))
    start = time.days_between(first, span.first)
    for offset, share in heat.spread(span.heat, cold) {
      if 0 <= start + offset < days.size { days[start + offset].add(span, share) }
    }
  }

  days
}

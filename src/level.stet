// Measurements of a home's tank and woodpile.
import error
import time { Date }
import ./delivery { Fuel, FuelUnits }

// The litres of oil or cords of wood on hand at the start of a date, before its deliveries.
pub type OnHand = FuelUnits where 0 <= it <= 1_000_000

pub type Source = entered | delivery

pub data Level { fuel: Fuel, date: Date, quantity: OnHand, source: Source }

pub fn check_fuel(fuel: Fuel) {
  error.check(fuel is not :electricity, "Only oil and wood have levels.", code: "bad_fuel")
}

// For claims: `one` has as good a right to count as `other`, which is of the same fuel and date.
spec fn prevails(one: Level, other: Level) -> Bool {
  one.fuel == other.fuel
    and one.date == other.date
    and if one.source == other.source {
      one.quantity <= other.quantity
    } else {
      one.source is :entered
    }
}

// One level counts for each fuel and date: the entered one, or else the lowest reported. They're
// returned by date, oil first.
pub fn those_that_count(all: [Level]) -> List<Level> {
  claim every one in result { all.has(one) }
  claim every other in all {
    any one in result { prevails(one, other) }
  }

  claim result.strictly_sorted((a, b) => (a.date, Int(a.fuel)) < (b.date, Int(b.fuel)))

  var levels =
    all.sorted_by(one => (one.date, Int(one.fuel), one.source is :delivery, one.quantity.units))
  levels.dedup_by(one => (one.date, Int(one.fuel)))
  levels
}

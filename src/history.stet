// What's known of one home's fuel, from every season.
import time { Date }
import ./delivery { Delivery, Fuel, FuelUnits }
import ./level { Level }

// Levels that are further apart than this make no stretch.
const max_stretch_days = 400

// The uncancelled deliveries, in any order, and the levels that count, by date.
pub type History { pub readonly deliveries: List<Delivery>, pub readonly levels: List<Level> }
  claim @levels.strictly_sorted((a, b) => (a.date, Int(a.fuel)) < (b.date, Int(b.fuel)))

// Both lists may be in any order, and `levels` may have several for a fuel and date.
pub fn History.new(take deliveries: List<Delivery>, levels: [Level] = []) -> History {
  History { deliveries, levels: level.those_that_count(levels) }
}

// One fuel's deliveries from one level's date to the day before the next's, in any order. The first
// period has no opening level, and the last has no closing one.
pub data Period { opening: Level?, closing: Level?, deliveries: List<Delivery> = [] }

spec fn is_within(date: Date, opening: Level?, closing: Level?) -> Bool {
  (opening?.date else date) <= date and not (closing is some(next) and next.date <= date)
}

// Oldest first. A fuel that has no levels has just one period.
pub fn History.periods(self, fuel: Fuel) -> List<Period> {
  spec own = @levels.filter(one => one.fuel == fuel)
  claim result.size == own.size + 1
  claim every at, period in result {
    period.opening == own.get(at - 1)
      and period.closing == own.get(at)
      and period.deliveries == @deliveries.filter(
        one => one.fuel == fuel and is_within(one.date, own.get(at - 1), own.get(at))
      )
  }

  levels = @levels.filter(one => one.fuel == fuel)
  var periods = List.filled_by(levels.size + 1, at => {
    Period { opening: levels.get(at - 1), closing: levels.get(at) }
  })

  for done, delivered in @deliveries {
    invariant periods.size == levels.size + 1
    invariant every i, period in periods {
      period.opening == levels.get(i - 1)
        and period.closing == levels.get(i)
        and period.deliveries == @deliveries[..done].filter(
          one => one.fuel == fuel and is_within(one.date, levels.get(i - 1), levels.get(i))
        )
    }

    if delivered.fuel != fuel { continue }
    at = levels.partition_point(one => one.date <= delivered.date)
    periods[at].deliveries.push(delivered)
  }

  periods
}

// What became of the fuel between two levels. `unexplained` is fuel that no delivery brought, as
// when a household cuts its own wood.
pub data Stretch { opening: Level, closing: Level, burned: FuelUnits, unexplained: FuelUnits }

pub fn Period.stretch(self) -> Stretch? {
  claim (result is not none)
    == (@opening is some(first)
      and @closing is some(second)
      and time.days_between(first.date, second.date) <= 400)
  claim if result is some(found) {
    found.opening == @opening
      and found.closing == @closing
      and found.opening.quantity.units
          + @deliveries.sum(one => one.quantity.units)
          + found.unexplained.units
        == found.burned.units + found.closing.quantity.units
      and min(found.burned.units, found.unexplained.units) == 0
  }

  (opening, closing) = (try @opening, try @closing)
  if time.days_between(opening.date, closing.date) > max_stretch_days { return none }
  delivered = FuelUnits.units(@deliveries.sum(one => one.quantity.units))
  gone = delivered + opening.quantity - closing.quantity
  Stretch { opening, closing, burned: max(gone, 0), unexplained: max(-gone, 0) }
}

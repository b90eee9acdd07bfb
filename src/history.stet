// What's known of one home's fuel, from every season.
import time
import ./delivery { Delivery, Fuel, FuelUnits }
import ./level { Level }

// Levels that are further apart than this make no stretch.
const max_stretch_days = 400

// The uncancelled deliveries, in any order, and the levels that count, by date.
pub type History { pub readonly deliveries: List<Delivery>, pub readonly levels: List<Level> }

// Both lists may be in any order, and `levels` may have several for a fuel and date.
pub fn History.new(take deliveries: List<Delivery>, levels: [Level] = []) -> History {
  History { deliveries, levels: level.those_that_count(levels) }
}

// One fuel's deliveries from one level's date to the day before the next's, in any order. The first
// period has no opening level, and the last has no closing one.
pub data Period { opening: Level?, closing: Level?, deliveries: List<Delivery> = [] }

// Oldest first. A fuel that has no levels has just one period.
pub fn History.periods(self, fuel: Fuel) -> List<Period> {
  levels = @levels.filter(one => one.fuel == fuel)
  var periods = List.filled_by(levels.size + 1, at => {
    Period { opening: levels.get(at - 1), closing: levels.get(at) }
  })

  for delivered in @deliveries {
    if delivered.fuel != fuel { continue }
    at = levels.partition_point(one => one.date <= delivered.date)
    periods[at].deliveries.push(delivered)
  }

  periods
}

// What became of the fuel between two levels. `unexplained` is fuel that no delivery brought, as
// when a household cuts its own wood.
pub data Stretch { opening: Level, closing: Level, burned: FuelUnits, unexplained: FuelUnits }

pub fn Period.stretch(self) -> Stretch? {
  (opening, closing) = (try @opening, try @closing)
  if time.days_between(opening.date, closing.date) > max_stretch_days { return none }
  delivered = FuelUnits.units(@deliveries.sum(one => one.quantity.units))
  gone = delivered + opening.quantity - closing.quantity
  Stretch { opening, closing, burned: max(gone, 0), unexplained: max(-gone, 0) }
}

// What's known of one home's fuel, from every season.
import ./delivery { Delivery }
import ./level { Level }

// The uncancelled deliveries, in any order, and the levels that count, by date.
pub type History { pub readonly deliveries: List<Delivery>, pub readonly levels: List<Level> }

// Both lists may be in any order, and `levels` may have several for a fuel and date.
pub fn History.new(take deliveries: List<Delivery>, levels: [Level] = []) -> History {
  History { deliveries, levels: level.those_that_count(levels) }
}

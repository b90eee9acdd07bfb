// Fuel that reached a home.
import json { Json }
import time { Date }
import ./calendar { Season }

pub type Fuel = oil | wood | electricity
pub Fuel is Json

// Litres of oil, full cords of wood or kWh of electricity.
pub type FuelUnits = Decimal(3)
pub type Quantity = FuelUnits where 0 < it <= 1_000_000

// Electricity is billed after it's used, for the days from `period_start` through `date`. Oil and
// wood arrive on `date`, and are burned afterward.
pub data Delivery { fuel: Fuel, quantity: Quantity, date: Date, period_start: Date? = none }
  where is_valid_period(fuel, period_start, date), calendar.season_of(date) is not none

pub fn is_valid_period(fuel: Fuel, period_start: Date?, date: Date) -> Bool {
  match period_start {
    some(start) => fuel is :electricity and 0 <= time.days_between(start, date) < 366
    none => fuel is not :electricity
  }
}

pub fn Delivery.season(self) -> Season {
  calendar.season_of(@date) else panic("a Delivery's date is in a season")
}

// Two bills may share one day, on which the meter was read, but no more.
pub fn Delivery.overlaps(self, other: Delivery) -> Bool {
  start = @period_start else return false
  other_start = other.period_start else return false
  max(start, other_start) < min(@date, other.date)
}

// Measurements of a home's tank and woodpile.
import error
import ./delivery { Fuel, FuelUnits }

// The litres of oil or cords of wood on hand at the start of a date, before its deliveries.
pub type OnHand = FuelUnits where 0 <= it <= 1_000_000

pub fn check_fuel(fuel: Fuel) {
  error.check(fuel is not :electricity, "Only oil and wood have levels.", code: "bad_fuel")
}

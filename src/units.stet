// Exact quantities. Nothing in the service uses floating point.

pub type Dollars = Decimal(2)

// A sum of money that someone enters.
pub type Amount = Dollars where 0 <= it <= 100_000_000

pub type Degrees = Decimal(1)
pub type Celsius = Degrees where -90 <= it <= 60

// A day that averages one degree below the policy's base temperature is one degree day.
pub type DegreeDays = Decimal(1)

pub type Kwh = Decimal(3)

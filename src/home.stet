// A home that the housing office helps to heat.

pub type Address = Text where not it.is_blank() and it.size <= 200
pub type SquareMetres = Decimal(1)
pub type FloorArea = SquareMetres where 1 <= it <= 2_000

pub data Home { address: Address, floor_area_m2: FloorArea }

// A home that the housing office helps to heat.
import unicode

pub type Address = Text where not it.is_blank() and it.size <= 200
pub type SquareMetres = Decimal(1)
pub type FloorArea = SquareMetres where 1 <= it <= 2_000

pub data Home { address: Address, floor_area_m2: FloorArea }

// Two addresses are the same if they differ only in case and outer spaces.
pub fn Home.address_key(self) -> Text { unicode.name_key(@address) }

// What a home may spend on heating in a season.
import ./calendar { Season }
import ./home { FloorArea }
import ./policy { Policy }
import ./units { DegreeDays, Dollars }
import ./weather { Weather }

// Millionths of a dollar, times tenths of a square metre, times tenths of a degree day.
const units_per_cent = 1_000_000

// The base amount, plus the council's rate for each square metre and degree day.
fn for_cold(terms: Policy, area: FloorArea, cold: DegreeDays) -> Dollars {
  spec earned = terms.dollars_per_m2_degree_day.units * area.units * cold.units
  spec rounding = (result.units - terms.base_dollars.units) * 1_000_000 - earned
  claim -500_000 < rounding <= 500_000  // It's right to the nearest cent.

  exact = terms.dollars_per_m2_degree_day.units * area.units * cold.units
  terms.base_dollars + Dollars.units((exact + units_per_cent / 2).floor_div(units_per_cent))
}

pub fn for_season(terms: Policy, area: FloorArea, season: Season, winter: Weather) -> Dollars {
  claim result >= terms.base_dollars

  for_cold(terms, area, winter.degree_days(calendar.days(season), terms))
}

// What an allowance has paid and has left. No balance is stored, so none can go stale: each is
// added up from the invoices.
import /src/allowance
import /src/calendar { Season }
import /src/invoice { Invoice, Shares }
import /src/state { State, counts_for }
import /src/units { Dollars }
import /src/weather { Weather }

pub data Balance { allowance: Dollars, paid: Shares }

// A mild spell can lower an allowance to less than it has already paid. Nothing is taken back.
pub fn Balance.remaining(self) -> Dollars { max(@allowance - @paid.allowance, 0) }

pub spec fn Balance.is_true_of(self, state: State, home_id: Str, season: Season) -> Bool {
  @allowance.units == state.cents_granted(home_id, season)
    and @paid.allowance.units == state.cents_paid(home_id, season, shares => shares.allowance)
    and @paid.hardship_fund.units
      == state.cents_paid(home_id, season, shares => shares.hardship_fund)
    and @paid.household.units == state.cents_paid(home_id, season, shares => shares.household)
}

internal fn balance(state: State, home_id: Str, season: Season) -> Balance {
  claim result.is_true_of(state, home_id, season)

  balance_in(state, home_id, season, state.weather_in(season))
}

// For a caller that has already read the weather.
pub fn balance_in(state: State, home_id: Str, season: Season, winter: Weather) -> Balance {
  proved require state.has_weather(season, winter)
  claim result.is_true_of(state, home_id, season)

  shares = payable_invoices(state, home_id, season).map(((_, bill)) => bill.shares)
  Balance { allowance: granted(state, home_id, season, winter), paid: invoice.total(shares) }
}

// A season has no allowance until it has a policy.
fn granted(state: State, home_id: Str, season: Season, winter: Weather) -> Dollars {
  proved require state.has_weather(season, winter)
  claim result.units == state.cents_granted(home_id, season)

  home = state.homes.get(home_id) else panic("a home that's been found is never removed")
  terms = state.policies.get(season) else return 0
  spec days = calendar.days(season)
  proof sum_same(
    days,
    day => winter.degree_days_on(day, terms).units,
    day => max(terms.base_temperature_c.units - state.mean_on(day, terms), 0),
  )
  allowance.for_season(terms, home.floor_area_m2, season, winter)
}

// In the order that they were reported.
internal fn payable_invoices(state: State, home_id: Str, season: Season) -> List<(Text, Invoice)> {
  spec counted = state.invoices.entries().filter(row => counts_for(row.1, home_id, season))
  claim identical(result, counted)
  claim result.strictly_sorted((a, b) => a.0 < b.0)
  claim every (id, bill) in result {
    state.invoices.row(id) == bill and counts_for(bill, home_id, season)
  }

  claim every id: Text {
    if state.invoices.row(id) is some(bill) and counts_for(bill, home_id, season) {
      result.map(row => row.0).has(id)
    }
  }

  found = state.invoices
    .all_with_key(it => it.home, (home_id, season))
    .to_list()
    .filter(((_, bill)) => bill.is_payable())
  prove every row in found { counted.has(row) }
  prove every row in counted { found.has(row) }
  proof same_members_sorted(found, counted, (a, b) => a.0 < b.0)
  found
}

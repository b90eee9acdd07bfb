// Proofs that compare two sets of records. Nothing runs them, and main.stet imports this file so
// that they're checked.
import /src/calendar { Season }
import /src/invoice { Report, Shares }
import /src/level { OnHand }
import /src/policy { Policy }
import /src/state { State, levels_change_no_balance }
import ./charging { charge }

// Of two sets of records for the same home and policy, the one whose season is as cold or colder on
// every day, or has more degree days in all, has no less of an allowance. Their invoices and other
// seasons may differ in any way. `balances.granted` claims that this is the allowance that's used.
pub proof fn colder_readings_never_lower_it(
  mild: State,
  cold: State,
  home_id: Str,
  season: Season,
  terms: Policy,
) {
  require mild.homes.row(home_id) == cold.homes.row(home_id)
  require mild.policies.row(season) == terms and cold.policies.row(season) == terms

  spec is_colder_each_day = every day in calendar.days(season) {
    cold.mean_on(day, terms) <= mild.mean_on(day, terms)
  }

  spec is_colder_in_all = cold.degree_days(season, terms) >= mild.degree_days(season, terms)
  claim if is_colder_each_day or is_colder_in_all {
    cold.cents_granted(home_id, season) >= mild.cents_granted(home_id, season)
  }
}

// Reports a delivery twice, with any two levels, to records whose entered levels differ in any way.
// Both are refused or both are divided alike.
pub fn levels_change_no_charge(
  edit a: State,
  edit b: State,
  id: Str,
  report: Report,
  level_before: OnHand?,
) -> Bool fails nothing {
  proved require identical(b, State { ..a, levels: b.levels })
  claim result

  proof levels_change_no_balance(a, b, report.home_id, report.delivery.season())
  first: Shares? = some(charge(edit a, id, report).shares) catch _ { none }
  second: Shares? = some(charge(edit b, id, Report { ..report, level_before }).shares) catch _ {
    none
  }

  first == second
}

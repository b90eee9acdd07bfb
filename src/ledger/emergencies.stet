// Saves readings and policies. Those decide who pays for an emergency, so the season's emergencies
// are reviewed in the same change.
import time { Date }
import /src/calendar { Season }
import /src/invoice { Invoice }
import /src/policy { Policy }
import /src/state { State, redividing_twice }
import /src/units { Dollars }
import /src/weather { Reading }
import ./balances { balance_in }
import ./dividing { circumstances, redivide }

// Adds or corrects some days' readings.
pub fn record_readings(edit state: State, readings: Map<Date, Reading>) {
  claim every day: Date {
    state.readings.row(day) == (readings.get(day) else (old state).readings.row(day))
  }

  claim state.is_redivided_from(State { ..old state, readings: state.readings })
  claim if (old state).protects_every_emergency() { state.protects_every_emergency() }

  for day, reading in readings { state.readings.put(day, reading) }

  // This comes second, so that the allowances it draws on reflect the whole batch.
  spec recorded = state
  seasons = Set.of(readings.keys().filter_map(calendar.season_of)).keys()
  prove every day: Date {
    if readings.has(day) and calendar.season_of(day) is some(season) { seasons.has(season) }
  }

  for done, season in seasons {
    invariant state.is_redivided_from(recorded)
    invariant every id: Text {
      if state.is_wrongly_billed(id) {
        recorded.is_wrongly_billed(id)
          and every i in 0..done { not recorded.is_in_season(id, seasons[i]) }
      }
    }

    spec so_far = state
    review_emergencies(edit state, season)
    proof redividing_twice(recorded, so_far, state)
  }
}

pub fn set_policy(edit state: State, season: Season, terms: Policy) {
  spec was = (old state).policies.row(season)
  spec changes_only_limits = was != terms and agrees_but_for_limits(was, terms)
  spec repeats_a_limit = was == terms
    and (terms.max_dollars_per_litre is not none or terms.max_dollars_per_cord is not none)
  claim state.policies.row(season) == terms
  claim if changes_only_limits or repeats_a_limit {
    identical(state.invoices, (old state).invoices)
  }

  claim state.is_redivided_from(State { ..old state, policies: state.policies })
  claim if (old state).protects_every_emergency() { state.protects_every_emergency() }

  is_reviewed = needs_review(state.policies.get(season), terms)
  state.policies.put(season, terms)
  if is_reviewed { review_emergencies(edit state, season) }
}

// For claims: the season has a policy, and it agrees with `now` on all but perhaps the price
// limits.
spec fn agrees_but_for_limits(was: Policy?, now: Policy) -> Bool {
  was is some(earlier)
    and now == (Policy {
      ..earlier,
      max_dollars_per_litre: now.max_dollars_per_litre,
      max_dollars_per_cord: now.max_dollars_per_cord,
    })
}

// Whether saving `now` over `was` divides the season's emergencies again. That can move money even
// if the two are equal, since a waiting emergency takes whatever its allowance has gained.
fn needs_review(was: Policy?, now: Policy) -> Bool {
  earlier = was else return true
  if earlier.without_limits() != now.without_limits() { return true }

  // Only the limits can differ. They have no bearing on who pays, so a save that sets, changes or
  // removes one moves no money. Nor does one that repeats a limit, which may be the same request
  // sent again. With no limit on either side, the save isn't about limits, so it's like any other.
  not earlier.has_limits() and not now.has_limits()
}

// Call this after changing one of the season's readings, or its policy. The emergencies draw on
// their allowances in the order that they were reported.
fn review_emergencies(edit state: State, season: Season) {
  claim state.is_redivided_from(old state)
  claim every id: Text {
    if state.is_wrongly_billed(id) {
      (old state).is_wrongly_billed(id) and not state.is_in_season(id, season)
    }
  }

  (winter, emergencies) = (state.weather_in(season), payable_emergencies(state, season))

  // Other writers wait for this, so each home's balance is only added up once.
  var remaining = Map<Text, Dollars>()
  for done, (id, bill) in emergencies {
    invariant state.is_redivided_from(old state)
    invariant every i in done..emergencies.size {
      state.invoices.row(emergencies[i].0) == emergencies[i].1
    }

    invariant every home: Text {
      if remaining.get(home) is some(known) {
        known.units == max(state.cents_left(home, season), 0)
      }
    }

    invariant every key: Text {
      if state.is_wrongly_billed(key) { (old state).is_wrongly_billed(key) }
    }

    invariant every i in 0..done { not state.is_wrongly_billed(emergencies[i].0) }

    home_id = bill.report.home_id
    edit left = remaining.get_or_insert_by(
      home_id,
      () => balance_in(state, home_id, season, winter).remaining(),
    )
    var reviewed = copy bill
    reviewed.review(circumstances(state, bill.report, left))
    spec so_far = state
    redivide(edit state, id, bill, reviewed, edit left)
    proof redividing_twice(old state, so_far, state)
  }
}

// In the order that they were reported.
fn payable_emergencies(state: State, season: Season) -> List<(Text, Invoice)> {
  claim result.strictly_sorted((a, b) => a.0 < b.0)
  claim every (id, bill) in result {
    state.invoices.row(id) == bill and bill.is_payable() and bill.report.delivery.season() == season
  }

  claim every id: Text {
    if state.invoices.row(id) is some(bill)
        and bill.is_payable()
        and bill.report.is_emergency
        and bill.report.delivery.season() == season {
      result.map(row => row.0).has(id)
    }
  }

  state.invoices.all_with_key(it => it.emergency_season, season).to_list()
}

// These tests break each rule in `State.rules` on purpose. The routes never do, so nothing else
// would notice if a rule were weakened or removed.
import ./samples { date, plain_policy }

// Returns the rule that's broken if `user_id`, who isn't staff, makes this edit.
fn broken_rule(before: State, user_id: Str, make_edit: fn(edit State)) -> Text? {
  var after = copy before, tx = saved_state.fake_tx(user_id, Moment.epoch())
  make_edit(edit after)
  saved_state.run_rules(before, after, edit tx)
  tx.broken_rule.map(rule => "{rule.text()}")
}

test "only staff change the office's records" {
  rule = "only staff change the office's records"
  home = Home { address: "1 River Road", floor_area_m2: 100 }
  expect broken_rule(State {}, "ann", state => state.homes.put("h", home)) == rule
  expect broken_rule(State {}, "ann", state => state.policies.put(2026, plain_policy)) == rule
  expect broken_rule(State {}, "ann", state => state.roles.put("ann", :household("h"))) == rule
  (day, reading) = (date("2027-01-05"), Reading { mean_c: -35, low_c: -40 })
  expect broken_rule(State {}, "ann", state => state.readings.put(day, reading)) == rule
}

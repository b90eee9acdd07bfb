// Who pays for an emergency, and that nothing stands in its way.
import tasks
import server/scenarios { main_host, power_loss, set_disk_fault, start, wait }
import /src/policy { Policy }
import /src/samples { date, plain_policy }
import /src/scenes { Slip, numbers_listed, record_day, set_policy, set_up, shares, with_server }

with scenarios

test "an emergency in dangerous cold goes through when the allowance and the fund are spent" {
  with_server(() => {
    town = set_up()
    record_day(town.office, "2027-01-05", -42)
    expect shares(town.report(town.emergency("1", 6_000))) == "4020.00 1980.00 0.00"
    expect shares(town.report(town.emergency("2", 300))) == "0.00 300.00 0.00"
  })
}

test "the fund covers an emergency until its day is known to have been safe" {
  with_server(() => {
    town = set_up()
    expect shares(town.report(town.emergency("1", 4_500))) == "4000.00 500.00 0.00"
    record_day(town.office, "2027-01-05", -12)
    expect town.all_shares()[0] == "4005.00 0.00 495.00"

    // That was a typing mistake. A second correction doesn't take the fund's help back.
    record_day(town.office, "2027-01-05", -42)
    expect town.all_shares()[0] == "4020.00 480.00 0.00"
    record_day(town.office, "2027-01-05", -12)
    expect town.all_shares()[0] == "4020.00 480.00 0.00"
  })
}

test "a more cautious policy covers the season's earlier emergencies" {
  with_server(() => {
    town = set_up()
    record_day(town.office, "2027-01-05", -22)
    expect shares(town.report(town.emergency("1", 4_500))) == "4010.00 0.00 490.00"
    set_policy(town.office, Policy { ..plain_policy, dangerous_cold_c: -20 })
    expect town.all_shares()[0] == "4010.00 490.00 0.00"
  })
}

test "an emergency that came before the policy moves to the allowance once there is one" {
  with_server(() => {
    town = set_up()
    record_day(town.office, "2026-01-05", -42)
    early = Slip { ..town.emergency("1", 500), date: date("2026-01-05") }
    expect shares(town.report(early)) == "0.00 500.00 0.00"
    set_policy(town.office, plain_policy, season: 2025)
    expect shares(town.report(early)) == "500.00 0.00 0.00"
  })
}

test "waiting emergencies draw on a new allowance in the order that they were reported" {
  with_server(() => {
    town = set_up()
    record_day(town.office, "2026-01-05", -42)
    record_day(town.office, "2026-01-06", -2)
    first = Slip { ..town.emergency("1", 3_000), date: date("2026-01-06") }
    second = Slip { ..town.emergency("2", 3_000), date: date("2026-01-05") }
    for slip in [first, second] { expect shares(town.report(slip)) == "0.00 3000.00 0.00" }

    set_policy(town.office, plain_policy, season: 2025)
    expect shares(town.report(first)) == "3000.00 0.00 0.00"
    expect shares(town.report(second)) == "1020.00 1980.00 0.00"
  })
}

test "an emergency and its day's reading may arrive in either order" {
  with_server(() => {
    town = set_up()
    record_day(town.office, "2027-01-05", -12)
    _ = simulate(only: [], () => tasks.map_index(2, i => {
      if i == 0 {
        record_day(town.office, "2027-01-05", -42)
      } else {
        _ = town.report(town.emergency("1", 4_500))
      }
    }))

    expect town.all_shares()[0] == "4020.00 480.00 0.00"
  })
}

test "an emergency is saved in the store's reserve when the disk has no space left" {
  is_cold_known = each(true, false)
  with_server(() => {
    town = set_up()
    if is_cold_known { record_day(town.office, "2027-01-05", -42) }
    main_host().edit_disk(disk => { disk.free_bytes = 0 })
    var accepted = 0
    while town.report(town.slip("{accepted}", 0)).status() == 201 { accepted += 1 }
    expect town.report(town.slip("routine", 100)).status() == 507
    for number in ["a", "b", "c"] {
      expect town.report(town.emergency(number, 100)).status() == 201
    }

    power_loss()
    start([])
    expect town.support("paid.allowance") == "300.00"
  })
}

test "an emergency that can't be saved at all isn't acknowledged, and can be sent again" {
  with_server(() => {
    town = set_up()
    set_disk_fault(:full)  // Every write fails, even one to the reserve.
    expect town.report(town.emergency("1", 4_500)).status() == 507

    set_disk_fault(:ok)
    wait(1s)  // as its retry-after says
    expect town.report(town.emergency("1", 4_500)).status() == 201
    expect town.support("paid") == `{"allowance":4000.00,"hardship_fund":500.00,"household":0.00}`
  })
}

test "a reused idempotency key doesn't stop an emergency" {
  with_server(() => {
    var town = set_up()
    town.supplier = town.supplier.with_header("idempotency-key", "the same each time")
    expect town.report(town.slip("1", 100)).status() == 201
    expect town.report(town.slip("2", 100)).contains("key_reused")
    expect town.report(town.emergency("3", 100)).status() == 201
    expect town.report(town.emergency("3", 100)).status() == 200
    expect numbers_listed(town.office) == "1 3"
  })
}

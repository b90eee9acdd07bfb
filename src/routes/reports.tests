import server/scenarios
import /src/delivery { Quantity }
import /src/policy { Policy }
import /src/samples { date, prairie_policy }
import /src/scenes {
  Slip, Town, add_home, record_day, set_policy, set_up, set_up_prairie, with_server,
}

with scenarios

test "staff see how far emergencies have overdrawn the fund" {
  with_server(() => {
    town = set_up()
    record_day(town.office, "2027-01-05", -42)
    _ = town.report(town.emergency("1", 5_000))
    _ = town.report(Slip { ..town.emergency("2", 300), date: date("2027-03-01") })
    _ = town.report(town.slip("3", 700))
    _ = town.cancel(town.report(town.emergency("4", 900)))
    expect town.office.get("/seasons/2026/hardship-fund").body
      == `{"budget":1000.00,"paid":1280.00,"awaiting_weather":300.00,"remaining":-280.00}`
  })
}

test "a season without a policy has no budget, and its fund still pays for an emergency" {
  with_server(() => {
    town = set_up_prairie()
    town.deliver([Slip { ..town.oil("1", "2025-01-05", 500, 900), is_emergency: true }])
    expect town.office.get("/seasons/2024/hardship-fund").body
      == `{"budget":0.00,"paid":900.00,"awaiting_weather":900.00,"remaining":-900.00}`
  })
}

test "staff get the homes to check, worst first" {
  with_server(() => {
    town = set_up()
    (first, last) = (date("2026-11-01"), date("2026-11-30"))
    for day in first.through(last) { record_day(town.office, "{day}", -2) }

    homes: List<(Text, Quantity)> = [("Drafty", 4_500), ("Snug", 3_000), ("Holed", 9_000)]
    for (address, quantity) in homes {
      home_id = add_home(town.office, address)
      bill = Slip { ..town.slip(address, 500), home_id, quantity }
      _ = town.report(Slip { ..bill, fuel: :electricity, period_start: first, date: last })
    }

    listed = json.decode<Repairs>(town.office.get("/seasons/2026/repairs").body)
    expect listed.to_check.map(home => "{home.address} {home.percent_of_expected}")
      == ["Holed 300", "Drafty 150"]
    expect listed.not_assessed.map(home => home.address) == ["1 River Road"]
  })
}

// Three deliveries of oil, the last of which is still being burned.
fn fill_tank(town: Town, in_october: Quantity, in_november: Quantity) {
  town.deliver([
    town.oil("1", "2026-10-01", in_october, 1),
    town.oil("2", "2026-11-25", in_november, 1),
    town.oil("3", "2027-01-01", 500, 1),
  ])
}

test "a woodpile that isn't known to have been burned leaves a sound oil house off the list" {
  with_server(() => {
    town = set_up_prairie()
    fill_tank(town, 300, 750)
    expect town.finding() == "sound"

    days = ["2026-10-01", "2026-09-01"]
    for day in days {
      town.enter(:wood, day, 4)
      expect town.finding() == "sound"
    }

    for day in days {
      expect town.household.delete(town.level_path(:wood, day)).status() == 204
    }

    town.deliver([town.wood("pile", "2026-10-01", 4, 1)])
    expect town.finding() == "sound"
  })
}

test "a drafty oil house is listed just the same with a woodpile" {
  with_server(() => {
    town = set_up_prairie()
    fill_tank(town, 700, 800)
    for has_woodpile in [false, true] {
      if has_woodpile { town.enter(:wood, "2026-10-01", 4) }
      expect town.finding() == "151% on 92 days"
      expect town.office.get("/seasons/2026/repairs").json_at("to_check.0.evidence")
        == `{"days":92,"used_kwh":12840.000,"expected_kwh":8477.000}`
    }
  })
}

test "levels of another fuel can list a home, by making that fuel known on just its heavy days" {
  with_server(() => {
    town = set_up_prairie()
    fill_tank(town, 300, 750)
    expect town.finding() == "sound"
    for day in ["2026-11-25", "2027-01-01"] { town.enter(:wood, day, 0) }
    expect town.finding() == "143% on 37 days"
  })
}

test "a level can list a home, by turning its thrifty days into an estimate" {
  with_server(() => {
    town = set_up_prairie()
    fill_tank(town, 750, 300)
    expect town.finding() == "sound"
    town.enter(:oil, "2027-01-05", 500)
    expect town.finding() == "160% on 55 days"
  })
}

test "a home that's a fraction over the council's threshold is listed" {
  with_server(() => {
    town = set_up_prairie()
    fill_tank(town, 700, 800)
    set_policy(town.office, Policy { ..prairie_policy, repair_threshold_percent: 151 })
    expect town.finding() == "151% on 92 days"
    set_policy(town.office, Policy { ..prairie_policy, repair_threshold_percent: 152 })
    expect town.finding() == "sound"
  })
}

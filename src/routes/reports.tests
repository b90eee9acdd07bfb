import server/scenarios
import /src/samples { date }
import /src/scenes { Slip, record_day, set_up, with_server }

with scenarios

test "staff see how far emergencies have overdrawn the fund" {
  with_server(() => {
    town = set_up()
    record_day(town.office, "2027-01-05", -42)
    _ = town.report(town.emergency("1", 5_000))
    _ = town.report(Slip { ..town.emergency("2", 300), date: date("2027-03-01") })
    _ = town.report(town.slip("3", 700))
    _ = town.cancel(town.report(town.emergency("4", 900)))
    expect town.office.get("/seasons/2026/hardship-fund").body
      == `{"budget":1000.00,"paid":1280.00,"awaiting_weather":300.00,"remaining":-280.00}`
  })
}

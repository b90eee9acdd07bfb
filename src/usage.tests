import ./delivery { Delivery, Quantity }
import ./samples { date, plain_house, plain_policy, stocked }
import ./units { Celsius }
import ./weather { Weather }

test "a delivery in June also heats the next season" {
  tank = [stocked(:oil, 500, "2026-06-21")]
  expect by_day(plain_house(), History(tank), 2025).sum(day => day.oil_kwh) == 1_000
  expect by_day(plain_house(), History(tank), 2026).sum(day => day.oil_kwh) == 3_000
}

type DayOffset = Int where 0 <= it < 365

fn nth_day(offset: Int) -> Date {
  calendar.first_day(2026).plus_days(offset) else panic("it's near 2026")
}

test "over all the seasons, each fuel's days add up to the heat that was delivered" (
  loads: List<(Fuel, Quantity, DayOffset, DayOffset)>,
  means: List<(DayOffset, Celsius)>,
) {
  house =
    plain_house(Weather { means_c: Map.of(means, ((offset, mean)) => (nth_day(offset), mean)) })
  deliveries = loads.map(((fuel, quantity, offset, period)) => {
    period_start = if fuel is :electricity { some(nth_day(offset - period)) } else { none }
    Delivery { fuel, quantity, date: nth_day(offset), period_start }
  })

  days = by_day(house, History(deliveries), 2025)
    + by_day(house, History(deliveries), 2026)
    + by_day(house, History(deliveries), 2027)
  delivered = Fuel.all.map(fuel => {
    deliveries
      .filter(one => one.fuel == fuel)
      .sum(one => heat.useful(one.fuel, one.quantity, plain_policy))
  })

  expect delivered == [
    days.sum(day => day.oil_kwh),
    days.sum(day => day.wood_kwh),
    days.sum(day => day.electricity_kwh),
  ]
}

import ./delivery { Delivery, Quantity }
import ./level { Level }
import ./samples {
  Stored, Turns, Visit, Visits, date, history_from, measured, plain_house, plain_policy, stocked,
}

// This is after every delivery and level in these tests.
const today = Date { year: 2027, month: 7, day: 1 }

// The days that each load served. An estimate ends with "?".
fn days_served(known: History) -> List<Text> {
  plain_house().spans(known).map(span => {
    "{span.first} to {span.last}{if span.is_estimate { "?" } else { "" }}"
  })
}

fn refills_of(known: History) -> List<Refill> { plain_house().refills(known, today) }

fn refill(house: House, deliveries: [Delivery]) -> Date? {
  house.refills(History(deliveries), today)[0].date
}

expect days_served(History([])).is_empty() and refills_of(History([])).is_empty()

test "a first delivery burns at the rate expected of the house, and faster in a cold snap" {
  tank = [stocked(:oil, 500, "2027-01-01")]
  expect refill(plain_house(), tank) == date("2027-02-10")

  snap = Weather { means_c: Map.of_pairs([(date("2027-01-05"), -42)]) }
  expect refill(plain_house(snap), tank) == date("2027-02-08")
}

test "a delivery serves until the next, which burns at the home's own rate" {
  known = History([stocked(:oil, 250, "2027-01-21"), stocked(:oil, 500, "2027-01-01")])
  expect days_served(known) == ["2027-01-01 to 2027-01-20", "2027-01-21 to 2027-01-30?"]
  expect refills_of(known) == [Refill { fuel: :oil, date: date("2027-01-31") }]
}

test "each fuel has its own days, and electricity needs no refill" {
  power = Delivery {
    fuel: :electricity,
    quantity: 300,
    date: date("2027-01-15"),
    period_start: date("2026-12-16"),
  }

  known = History([stocked(:oil, 500, "2027-01-01"), stocked(:wood, 1, "2027-01-21"), power])
  expect days_served(known)
    == ["2026-12-16 to 2027-01-15", "2027-01-01 to 2027-02-09?", "2027-01-21 to 2027-02-19?"]
  expect refills_of(known).map(one => one.fuel) == [:oil, :wood]
}

test "two loads in one week are a woodpile, and not a week's burning" {
  known = History([stocked(:wood, 1, "2026-11-01"), stocked(:wood, 1, "2026-11-04")])
  expect days_served(known) == ["2026-11-01 to 2026-12-30?", "2026-11-04 to 2026-12-30?"]
}

test "a house that keeps taking fuel is burning it, however implausible the rate" {
  days = ["2026-11-01", "2026-11-21", "2026-12-11", "2026-12-31"]
  expect refill(plain_house(), days.map(day => stocked(:oil, 1_000, day))) == date("2027-01-20")
}

test "a delivery serves at least a day, and at most a year" {
  expect days_served(History([stocked(:oil, 1, "2027-01-01")])) == ["2027-01-01 to 2027-01-01?"]

  known = History([stocked(:wood, 1, "2021-01-01"), stocked(:wood, 20, "2027-01-01")])
  expect days_served(known) == ["2021-01-01 to 2021-12-31", "2027-01-01 to 2027-12-31?"]
  expect refills_of(known)[0].date is none
}

test "an empty tank needs a refill on the day of its level" {
  known = History([], [measured(:oil, 0, "2027-01-01")])
  expect refills_of(known) == [Refill { fuel: :oil, date: date("2027-01-01") }]
}

test "a level that's more than all the earlier fuel leaves none of it to burn" {
  levels = [measured(:wood, 2, "2025-01-01"), measured(:wood, 4, "2027-01-01")]
  known = History([stocked(:wood, 1, "2026-01-01")], levels)
  expect days_served(known) == ["2027-01-01 to 2027-04-30?"]
}

test "the stock that follows a stretch stays an estimate when the next delivery comes" {
  levels = [measured(:oil, 750, "2026-12-12"), measured(:oil, 500, "2027-01-01")]
  known = History([stocked(:oil, 250, "2027-02-10")], levels)
  expect days_served(known)
    == ["2026-12-12 to 2026-12-31", "2027-01-01 to 2027-02-09?", "2027-02-10 to 2027-03-01?"]
}

test "a level's top-ups stay estimates with it, even after a stretch that's unexplained" {
  levels = [measured(:wood, 1, "2026-10-01"), measured(:wood, 2, "2026-11-01")]
  loads = ["2026-11-04", "2027-01-01", "2027-01-31"].map(day => stocked(:wood, 1, day))
  expect days_served(History(loads, levels)) == [
    "2026-11-01 to 2026-12-31?",
    "2026-11-04 to 2026-12-31?",
    "2027-01-01 to 2027-01-30",
    "2027-01-31 to 2027-03-01?",
  ]
}

test "a stretch that burned nothing is known, but sets no rate, even if fuel came during it" {
  levels = [measured(:wood, 0, "2026-12-01"), measured(:wood, 1, "2027-01-01")]
  known = History([stocked(:wood, 1, "2026-12-31")], levels)
  expect days_served(known) == ["2026-12-01 to 2026-12-31", "2027-01-01 to 2027-01-30?"]
  expect refills_of(known) == [Refill { fuel: :wood, date: date("2027-01-31") }]
}

test "a tank that has stayed empty needs a refill on the day of its latest level" {
  levels = [measured(:oil, 0, "2026-12-01"), measured(:oil, 0, "2027-01-01")]
  expect refills_of(History([], levels)) == [Refill { fuel: :oil, date: date("2027-01-01") }]
}

test "a stretch that burned a little counts in full, even if the tank ended up empty" {
  levels = [measured(:oil, 10, "2026-11-01"), measured(:oil, 0, "2026-12-31")]
  expect refills_of(History([stocked(:oil, 250, "2026-12-31")], levels))
    == [Refill { fuel: :oil, date: none }]
}

test "a home's own rate expires after a year, even if it has burned nothing since" {
  october = [measured(:oil, 1_250, "2025-10-01"), measured(:oil, 500, "2025-10-31")]
  for (day, due) in [("2026-10-30", "2026-11-19"), ("2026-10-31", "2026-12-10")] {
    known = History([], october + [measured(:oil, 500, day)])
    expect refills_of(known) == [Refill { fuel: :oil, date: date(due) }]
  }
}

type DayOffset = Int where 0 <= it <= 800

test "every delivery has one span, which starts on its day and has all of its heat" (
  loads: List<(DayOffset, Quantity)>,
) {
  deliveries = loads.map(((offset, quantity)) => Delivery {
    fuel: :oil,
    quantity,
    date: shifted(date("2025-01-01"), offset),
  })

  (spans, refills) = (plain_house().spans(History(deliveries)), refills_of(History(deliveries)))
  expect spans.map(span => (span.first, span.heat)).sorted()
    == deliveries.map(one => (one.date, heat.useful(one.fuel, one.quantity, plain_policy))).sorted()
  expect refills == refills_of(History(deliveries.reversed()))
  if refills.first()?.date is some(empty) { expect deliveries.all(one => one.date <= empty) }
}

test "whatever came before, a tank or woodpile that's found empty is due that day" (
  fuel: Stored,
  visits: Visits,
  wait: Turns,
) {
  known = history_from(visits + [Visit { wait, level: 0, delivered: 0 }], fuel)
  expect refills_of(known) == [Refill { fuel, date: known.levels.last()?.date }]
}

// With this many, all of a history is still within a year.
type IdleDays = Int where 1 <= it <= 50

test "days on which nothing was burned, wherever they fall, don't move the refill date" (
  fuel: Stored,
  visits: Visits,
  idle: IdleDays,
) {
  known = history_from(visits, fuel)
  for resumed in known.levels {
    // The same level was also taken `idle` days sooner, and all that led up to it moves back too.
    deliveries = known.deliveries.map(one => {
      Delivery { ..one, date: shifted(one.date, if one.date < resumed.date { -idle } else { 0 }) }
    })

    levels = known.levels.map(one => {
      Level { ..one, date: shifted(one.date, if one.date <= resumed.date { -idle } else { 0 }) }
    })

    paused = History(deliveries, levels + [resumed])
    expect refills_of(paused) == refills_of(known)
  }
}

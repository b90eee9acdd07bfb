// Compares heat and refill dates with a plain version, written from NOTES.md. That shares no
// calculation with the service, and counts in whole days, litres, degrees and watt-hours.
import time { Date }
import ./delivery { Delivery, FuelUnits }
import ./history { History }
import ./level { Level, Source }
import ./policy { HeatValue, Policies, Policy }
import ./samples { date, plain_policy }
import ./supply { House }
import ./units { Celsius, Degrees }
import ./weather { Weather }

// Days from July 1, 2025. There are few, so that they collide, and some are 400 or 401 apart.
const days = [0, 1, 9, 30, 70, 364, 365, 400, 401, 430, 802, 831]
type DayChoice = Int where 0 <= it < 12
type Hundreds = Int where 0 <= it <= 9

type Event = fill(DayChoice, Hundreds) | level(DayChoice, Hundreds, Source)

fn date_of(day: Int) -> Date {
  date("2025-07-01").plus_days(day) else panic("it's near 2026")
}

fn cold(day: Int) -> Int { [20, 0, 45, 10, 25][day % 5] }

fn watt_hours(litres: Int, day: Int) -> Int {
  litres * if day < 365 { 8_000 } else { 6_000 }
}

const watt_hours_per_degree_day = 5_000

const later_policy = Policy {
  ..plain_policy,
  oil: HeatValue { kwh_per_unit: 10, efficiency_percent: 60 },
}

const means_c: Map<Date, Celsius> =
  Map.of(List.filled_by(1_600, day => day), day => (date_of(day), Degrees(18 - cold(day))))

fn sample_house() -> House {
  policies = Frozen.of(Policies { by_season: [(2025, plain_policy), (2026, later_policy)] })
  House { area: 100, policies, winter: Frozen.of(Weather { means_c }) }
}

data Oil { day: Int, litres: Int }
data Pile { parts: List<Oil>, last: Int, is_estimate: Bool = false, is_idle: Bool = false }

fn Pile.heat(self) -> Int { @parts.sum(one => watt_hours(one.litres, one.day)) }

fn cold_before(first: Int, end: Int) -> Int {
  List.filled_by(end - first, i => cold(first + i)).sum()
}

fn fills_in(events: [Event]) -> List<Oil> {
  events.filter_map(event => {
    :fill(choice, hundreds) = event else return none
    some(Oil { day: days[choice], litres: 100 + hundreds * 100 })
  })
}

fn level_on(events: [Event], day: Int) -> Oil? {
  var entered = List<Int>(), reported = List<Int>()
  for event in events {
    :level(choice, hundreds, source) = event else continue
    if days[choice] != day { continue }
    if source is :entered { entered.push(hundreds * 100) } else { reported.push(hundreds * 100) }
  }

  Oil { day, litres: try (entered.min() else reported.min()) }
}

fn piles_of(loads: [Oil]) -> List<Pile> {
  var piles = List<Pile>()
  for load in loads {
    var parts: List<Oil> = [load]
    if piles.pop() is some(pile) {
      (first, latest) = (pile.parts[0].day, pile.parts[pile.parts.size - 1].day)
      since = cold_before(first, load.day)
      is_too_fast = pile.heat() > 3 * since * watt_hours_per_degree_day
      if load.day == latest or (load.day - first < 365 and since < 1_000 and is_too_fast) {
        parts = pile.parts + parts
      } else {
        piles.push(Pile { ..pile, last: min(pile.last, load.day - 1) })
      }
    }

    piles.push(Pile { parts, last: load.day + 364 })
  }

  piles
}

fn all_piles(events: [Event]) -> List<Pile> {
  levels = days.filter_map(day => level_on(events, day))
  var piles = List<Pile>()
  for at in 0..=levels.size {
    (start, end) = (levels.get(at - 1), levels.get(at))
    var loads = fills_in(events)
      .filter(one => (start?.day else 0) <= one.day < (end?.day else 9_999))
      .sorted_by(one => (one.day, one.litres))
    if start is some(first) { loads.insert(0, first) }
    if start is some(first) and end is some(second) and second.day - first.day <= 400 {
      litres = loads.sum(one => one.litres) - second.litres
      if litres >= 0 {
        piles.push(Pile {
          parts: [Oil { ..first, litres }],
          last: second.day - 1,
          is_idle: litres == 0,
        })
      }

      continue
    }

    if end is some(second) and second.litres > 0 {
      // What's left is the oldest so many litres.
      kept = loads.sum(one => one.litres) - second.litres
      loads = List
        .filled_by(loads.size, i => (loads[i], kept - loads[..i].sum(one => one.litres)))
        .filter(((one, room)) => room > 0 or (room == 0 and one.litres == 0))
        .map(((one, room)) => Oil { ..one, litres: min(one.litres, room) })
    }

    found = piles_of(loads)
    for i, pile in found {
      is_begun_by_level = i == 0 and start is not none
      last = min(pile.last, (end?.day else 9_999) - 1)
      piles.push(Pile { ..pile, last, is_estimate: is_begun_by_level or i == found.size - 1 })
    }
  }

  piles
}

fn refill_day(current: Pile, earlier: [Pile], today: Int) -> Int? {
  (first, latest) = (current.parts[0].day, current.parts[current.parts.size - 1].day)
  used =
    earlier.filter(pile => not pile.is_estimate and not pile.is_idle and first - pile.last <= 365)
  (heat, total) =
    (used.sum(pile => pile.heat()), used.sum(pile => cold_before(pile.parts[0].day, pile.last + 1)))
  rate = if total < 300 { watt_hours_per_degree_day } else { (2 * heat + total) / (2 * total) }
  var left = 0
  for day in first..=today + 365 {
    left += current.parts.filter(one => one.day == day).sum(one => watt_hours(one.litres, day))
    left -= rate * cold(day)
    if left < 0 and day >= latest { return day }
    left = max(left, 0)
  }

  none
}

fn history_of(events: [Event]) -> History {
  deliveries = fills_in(events).map(one => {
    Delivery { fuel: :oil, quantity: FuelUnits(one.litres), date: date_of(one.day) }
  })

  History(deliveries, events.filter_map(event => {
    :level(choice, hundreds, source) = event else return none
    some(Level {
      fuel: :oil,
      date: date_of(days[choice]),
      quantity: FuelUnits(hundreds * 100),
      source,
    })
  }))
}

type Events = List<Event> where it.size <= 12
type Today = Int where 831 <= it <= 1_200

test "heat and refill dates agree with a plain version, in whatever order things arrive" (
  events: Events,
  today: Today,
) {
  (house, known, reversed) = (sample_house(), history_of(events), history_of(events.reversed()))
  (spans, due) = (house.spans(known), house.refills(known, date_of(today)))
  expect spans == house.spans(reversed) and due == house.refills(reversed, date_of(today))

  var piles = all_piles(events), refills = List<Date?>()
  if piles.pop() is some(current) {
    refill = refill_day(current, piles, today)
    refills.push(refill.map(date_of))
    latest = current.parts[current.parts.size - 1].day
    last = refill.map(day => max(day - 1, latest)) else current.last
    piles.push(Pile { ..current, last: min(last, current.last) })
  }

  expect due.map(one => one.date) == refills
  expect spans.map(span => (span.first, span.last, span.heat.units, span.is_estimate))
    == piles.flat_map(pile => {
      pile.parts.map(one => {
        (date_of(one.day), date_of(pile.last), watt_hours(one.litres, one.day), pile.is_estimate)
      })
    })
}

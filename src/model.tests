// A plain version of the books, written from README.md and NOTES.md. It shares no calculation with
// the service, and counts in whole cents and degrees.
import ./policy { Policy }
import ./samples { plain_policy }
import ./units { Celsius, Degrees }

// The ends of a season that has a leap day, and of a calendar year. There are few, so that steps
// collide.
pub table Day   | text: Str    | winter: Winter {
  first_of_leap | "2023-07-01" | :leap
  new_years_day | "2024-01-01" | :leap
  last_of_leap  | "2024-06-30" | :leap
  first_of_next | "2024-07-01" | :next
}

pub table Winter | season: Int | day_count: Int {
  leap           | 2023        | 366
  next           | 2024        | 365
}

pub type Place = river | hill

// The prices are large, so that allowances run out.
pub table Price | cents: Int {
  usual         | 250_001
  large         | 600_000
  small         | 99_999
  free          | 0
}

pub table Cold | celsius: Int {
  bitter       | -30
  chilly       | -20
  warm         | 25
}

pub table Area | square_metres: Int {
  usual        | 100
  small        | 41
  large        | 150
}

pub data Load { place: Place, day: Day, price: Price, is_emergency: Bool }

pub type Step =
  | deliver(Load)
  | record(day: Day, cold: Cold)
  | record_all(Cold)
  | set_policy(winter: Winter, threshold: Cold)
  | resize(place: Place, area: Area)
  | cancel(choice: u8)
  | settle(Winter)

pub fn Cold.degrees(self) -> Celsius { Degrees(@celsius) }

pub fn policy_with(threshold: Cold) -> Policy {
  Policy { ..plain_policy, dangerous_cold_c: threshold.degrees() }
}

pub type Danger = unknown | dangerous | safe

pub data Entry {
  id: Text,
  load: Load,
  danger: Danger,
  allowance: Int = 0,
  is_cancelled: Bool = false,
}

// What the allowance, the hardship fund and the household pay.
pub fn Entry.shares(self) -> [Int; 3] {
  excess = @load.price.cents - @allowance
  is_covered = @load.is_emergency and @danger is not :safe
  if is_covered { [@allowance, excess, 0] } else { [@allowance, 0, excess] }
}

fn Entry.counts_for(self, place: Place, winter: Winter) -> Bool {
  not @is_cancelled and @load.place == place and @load.day.winter == winter
}

pub data Books {
  areas: Map<Place, Area> = Map(),
  thresholds: Map<Winter, Cold> = Map(),
  readings: Map<Day, Cold> = Map(),
  entries: List<Entry> = [],  // in the order that they were reported
}

pub fn Books.allowance(self, place: Place, winter: Winter) -> Int {
  if not @thresholds.has(winter) { return 0 }
  var degree_days = winter.day_count * 20
  for day, cold in @readings {
    if day.winter == winter { degree_days += max(18 - cold.celsius, 0) - 20 }
  }

  half_cents = (@areas.get(place) else Area.usual).square_metres * degree_days
  35_000 + (half_cents + 1) / 2
}

pub fn Books.paid(self, place: Place, winter: Winter) -> List<Int> {
  counted = @entries.filter(entry => entry.counts_for(place, winter))
  [0, 1, 2].map(payer => counted.sum(entry => entry.shares()[payer]))
}

pub fn Books.remaining(self, place: Place, winter: Winter) -> Int {
  max(@allowance(place, winter) - @paid(place, winter)[0], 0)
}

fn Books.danger_on(self, day: Day) -> Danger {
  threshold = @thresholds.get(day.winter) else return :unknown
  low = @readings.get(day) else return :unknown
  if low.celsius <= threshold.celsius { :dangerous } else { :safe }
}

fn Books.draw_on_allowance(edit self, at: Int) {
  load = @entries[at].load
  available = @entries[at].allowance + @remaining(load.place, load.day.winter)
  @entries[at].allowance = min(load.price.cents, available)
}

pub fn Books.accepts(self, load: Load) -> Bool {
  load.is_emergency or @thresholds.has(load.day.winter)
}

// The position of the invoice that a `cancel` step means, if any is left to cancel.
pub fn Books.chosen(self, choice: u8) -> Int? {
  open = List.filled_by(@entries.size, at => at).filter(at => not @entries[at].is_cancelled)
  if open.is_empty() { none } else { open[Int(choice) % open.size] }
}

fn Books.review(edit self, winter: Winter) {
  for at, entry in copy @entries {
    if entry.is_cancelled or not entry.load.is_emergency or entry.load.day.winter != winter {
      continue
    }

    danger = @danger_on(entry.load.day)
    if entry.danger is :unknown or (entry.danger is :safe and danger is :dangerous) {
      @entries[at].danger = danger
      @draw_on_allowance(at)
    }
  }
}

// What's left pays the household's shares and then the fund's, each in the order reported.
fn Books.settle(edit self, place: Place, winter: Winter) {
  for payer in [2, 1] {
    for at, entry in copy @entries {
      if entry.counts_for(place, winter) and entry.shares()[payer] > 0 { @draw_on_allowance(at) }
    }
  }
}

// `new_id` is for the invoice that the step adds, if it adds one.
pub fn Books.apply(edit self, step: Step, new_id: Str) {
  match step {
    :deliver(load) => if @accepts(load) {
      @entries.push(Entry { id: new_id, load, danger: @danger_on(load.day) })
      @draw_on_allowance(@entries.size - 1)
    }
    :record(day, cold) => {
      @readings[day] = cold
      @review(day.winter)
    }
    :record_all(cold) => {
      for day in Day.all { @readings[day] = cold }
      for winter in Winter.all { @review(winter) }
    }
    :set_policy(winter, threshold) => {
      @thresholds[winter] = threshold
      @review(winter)
    }
    :resize(place, area) => @areas[place] = area
    :cancel(choice) => {
      chosen = @chosen(choice) else return
      @entries[chosen].is_cancelled = true
      Load { place, day, .. } = @entries[chosen].load
      @settle(place, day.winter)
    }
    :settle(winter) => for place in Place.all { @settle(place, winter) }
  }
}

// Each invoice that settling would change, with what it saves the household and the fund.
pub fn Books.refunds(self, winter: Winter) -> List<(Entry, Int, Int)> {
  var settled = copy self, refunds = List<(Entry, Int, Int)>()
  settled.apply(:settle(winter), "")
  for at, entry in @entries {
    (was, now) = (entry.shares(), settled.entries[at].shares())
    if was != now { refunds.push((entry, was[2] - now[2], was[1] - now[1])) }
  }

  refunds
}

// Both homes overspend on either side of July 1, before and after their policies and readings.
pub fn busy_years() -> List<Step> {
  var deliveries = List<Step>()
  for is_emergency in [true, false] {
    for day in Day.all.reversed() {
      for place in Place.all {
        deliveries.push(:deliver(Load { place, day, price: :usual, is_emergency }))
      }
    }
  }

  office_work: List<Step> = [
    :resize(:hill, :small),
    :settle(:leap),
    :record(:last_of_leap, :chilly),
    :set_policy(:leap, :bitter),
    :set_policy(:next, :chilly),
    :record(:first_of_next, :chilly),
    :record(:first_of_leap, :bitter),
  ]

  corrections: List<Step> = [
    :cancel(0),
    :cancel(2),
    :record_all(:warm),
    :resize(:river, :large),
    :record_all(:bitter),
    :settle(:next),
    :cancel(0),
    :cancel(1),
    :cancel(1),
    :cancel(11),
    :resize(:hill, :large),
    :settle(:leap),
    :settle(:next),
    :resize(:river, :small),
    :settle(:leap),
  ]

  deliveries + office_work + deliveries + corrections
}

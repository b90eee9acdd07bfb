// Works out which days each delivery served, and when a home's oil or wood is likely to run out.
// Between two levels, what was burned is known. Elsewhere it comes from the rhythm of deliveries.
//
// A fuel's history is first divided into stocks, each of which is burned before the next. `spans`
// gives the days that they served, and `refills` the day that the current one runs out.
import time { Date }
import ./delivery { Fuel, FuelUnits }
import ./heat
import ./history { History, Period, Stretch }
import ./home { FloorArea, Home }
import ./policy { Policies }
import ./units { DegreeDays, Kwh }
import ./weather { Weather }

// The heat of oil or wood is spread over no more than this, from its latest delivery.
const max_days_served = 365

// A refill gets a date once that's no more than this after today.
const max_days_ahead = 365

// A stock counts toward a home's rate if it ended no more than this before the current one began.
const max_days_of_history = 365

// A delivery tops up the stock if the house would have had to burn fuel at over this many times the
// expected rate to have emptied it. That's only assumed for so long, or the houses that most need
// repairs would seem to be stockpiling.
const implausible_burn = 3
const max_stockpiling: DegreeDays = 1_000

// A home's own rate of burning is used once its deliveries have spanned this much cold.
const min_history: DegreeDays = 300

// Each day goes by its own season's policy, so a delivery is spread the same way whichever season
// is asked about.
pub data House { area: FloorArea, policies: Frozen<Policies>, winter: Frozen<Weather> }

// The policies and weather of every season. These take a while to gather, so houses share them.
pub data Climate { policies: Frozen<Policies>, winter: Frozen<Weather> }

pub fn Climate.house(self, home: Home) -> House {
  House { area: home.floor_area_m2, policies: @policies, winter: @winter }
}

pub fn House.cold_on(self, day: Date) -> DegreeDays {
  @winter.degree_days_on(day, @policies.on(day))
}

fn House.cold(self, first: Date, last: Date) -> DegreeDays {
  first.through(last).sum(day => @cold_on(day))
}

// For so much cold, by the policy that's in force on `day`.
pub fn House.expected_heat(self, cold: DegreeDays, day: Date) -> Kwh {
  heat.expected(@area, cold, @policies.on(day))
}

// Fuel that's there to be burned from `date` on.
data Load { fuel: Fuel, quantity: FuelUnits, date: Date }

fn House.useful_heat(self, load: Load) -> Kwh {
  heat.useful(load.fuel, load.quantity, @policies.on(load.date))
}

// The days that one load served. It's an estimate unless it's known to have been used up.
pub data Span { fuel: Fuel, heat: Kwh, first: Date, last: Date, is_estimate: Bool }
  where first <= last

// `date` is the first day that the stock won't cover, or none if that's over a year from today.
pub data Refill { fuel: Fuel, date: Date? }

pub fn House.spans(self, known: History) -> List<Span> {
  var spans = List<Span>()
  for billed in known.deliveries {
    first = billed.period_start else continue
    used = heat.useful(billed.fuel, billed.quantity, @policies.on(billed.date))
    spans.push(Span { fuel: billed.fuel, heat: used, first, last: billed.date, is_estimate: false })
  }

  for fuel in [Fuel.oil, Fuel.wood] {
    var stocks = @stocks_of(known, fuel) else continue
    if @runs_out(stocks, by_day: stocks.current.last) is some(empty) {
      stocks.current.end_before(empty)
    }

    stocks.current.is_estimate = true
    for stock in stocks.earlier { spans.append(stock.spans(self)) }
    spans.append(stocks.current.spans(self))
  }

  spans
}

pub fn House.refills(self, known: History, today: Date) -> List<Refill> {
  [Fuel.oil, Fuel.wood].filter_map(fuel => {
    stocks = try @stocks_of(known, fuel)
    Refill { fuel, date: @runs_out(stocks, by_day: shifted(today, max_days_ahead)) }
  })
}

// One load and those that topped it up, oldest first. They're all used up on `last`.
data Stock { loads: List<Load>, heat: Kwh, last: Date, is_estimate: Bool = false }

fn Stock.first(self) -> Date { @loads[0].date }

fn Stock.latest(self) -> Date { @loads[@loads.size - 1].date }

// A stretch that burned nothing doesn't show what the house needs, since it may have run dry. That
// goes by the fuel, as a very little of it can round to no heat.
fn Stock.counts_toward_rate(self) -> Bool {
  not @is_estimate and @loads.any(one => one.quantity > 0)
}

// A load always serves its own day, however small it is.
fn Stock.end_before(edit self, day: Date) {
  if day <= @last {
    @last = if day > @latest() { shifted(day, -1) } else { @latest() }
  }
}

fn Stock.spans(self, house: House) -> List<Span> {
  is_estimate = @is_estimate
  @loads.map(one => {
    Span { fuel: one.fuel, heat: house.useful_heat(one), first: one.date, last: @last, is_estimate }
  })
}

// All of one fuel's stocks, oldest first. `current` is the one that's being burned now.
data Stocks { earlier: List<Stock>, current: Stock }

// Returns none if the home has never had this fuel.
fn House.stocks_of(self, known: History, fuel: Fuel) -> Stocks? {
  var stocks = List<Stock>()
  for period in known.periods(fuel) {
    match period.stretch() {
      some(stretch) => if stretch.unexplained == 0 { stocks.push(@stock_of_stretch(stretch)) }
      none => stocks.append(@stocks_outside_stretch(period))
    }
  }

  current = try stocks.pop()
  Stocks { earlier: stocks, current }
}

// All that a stretch burned is one stock, however many deliveries brought it.
fn House.stock_of_stretch(self, stretch: Stretch) -> Stock {
  load = Load { fuel: stretch.opening.fuel, quantity: stretch.burned, date: stretch.opening.date }
  Stock { loads: [load], heat: @useful_heat(load), last: shifted(stretch.closing.date, -1) }
}

// For a period that isn't a stretch. Nothing shows when the fuel on hand at its opening level was
// burned, or the last of the fuel before its closing one, so those stocks stay estimates.
fn House.stocks_outside_stretch(self, period: Period) -> List<Stock> {
  var stocks = @group_top_ups(loads_to_burn(period))
  if stocks.is_empty() { return stocks }
  if period.opening is not none { stocks[0].is_estimate = true }
  if period.closing is some(level) {
    edit last = stocks[stocks.size - 1]
    last.end_before(level.date)
    last.is_estimate = true
  }

  stocks
}

// The opening level and the deliveries, oldest first, less the closing level, which is taken to be
// the newest fuel.
fn loads_to_burn(period: Period) -> List<Load> {
  // A day's loads are sorted too, so that rounding doesn't depend on which was reported first.
  var loads = period.deliveries
    .map(one => Load { fuel: one.fuel, quantity: one.quantity, date: one.date })
    .sorted_by(load => (load.date, load.quantity.units))
  if period.opening is some(level) {
    loads.insert(0, Load { fuel: level.fuel, quantity: level.quantity, date: level.date })
  }

  var unburned: FuelUnits = period.closing?.quantity else 0
  while unburned > 0 {
    newest = loads.pop() else break
    if newest.quantity > unburned {
      loads.push(Load { ..newest, quantity: newest.quantity - unburned })
    }

    unburned -= min(unburned, newest.quantity)
  }

  loads
}

// Each load either tops up the stock before it, or ends that and begins another. `loads` are of one
// fuel, oldest first.
fn House.group_top_ups(self, loads: [Load]) -> List<Stock> {
  var stocks = List<Stock>()
  for one in loads {
    (added, last) = (@useful_heat(one), shifted(one.date, max_days_served - 1))
    if not stocks.is_empty() {
      edit stock = stocks[stocks.size - 1]
      if @is_top_up(stock, one.date) {
        stock.loads.push(one)
        stock.heat += added
        stock.last = last
        continue
      }

      stock.end_before(one.date)
    }

    stocks.push(Stock { loads: [one], heat: added, last })
  }

  stocks
}

fn House.is_top_up(self, stock: Stock, day: Date) -> Bool {
  if day == stock.latest() { return true }
  if time.days_between(stock.first(), day) >= max_days_served { return false }
  cold = @cold(stock.first(), shifted(day, -1))
  cold < max_stockpiling and @expected_heat(cold, stock.first()) * implausible_burn < stock.heat
}

// The heat taken from one fuel for each degree day, judged by the stocks that were used up in the
// year before `day`. Without those, the fuel is taken to heat the whole house, so that a home with
// several fuels is warned early rather than late.
fn House.burn_rate(self, earlier: [Stock], day: Date) -> Kwh {
  recent = earlier.filter(
    stock => stock.counts_toward_rate()
      and time.days_between(stock.last, day) <= max_days_of_history
  )
  cold = recent.sum(stock => @cold(stock.first(), stock.last))
  if cold < min_history { return @expected_heat(1, day) }
  (recent.sum(stock => stock.heat) * DegreeDays(1).units).div(cold.units, :half_up)
}

// The first day that the current stock doesn't cover, or none if it still covers `by_day`.
fn House.runs_out(self, stocks: Stocks, by_day: Date) -> Date? {
  stock = stocks.current
  burn_rate = @burn_rate(stocks.earlier, stock.first())
  var left = Kwh(0), arrived = 0
  for day in stock.first().through(by_day) {
    while stock.loads.get(arrived) is some(one) and one.date == day {
      left += @useful_heat(one)
      arrived += 1
    }

    cold = @cold_on(day)
    need = (burn_rate * cold.units).div(DegreeDays(1).units, :half_up)
    if need > left and arrived == stock.loads.size { return day }
    left -= min(need, left)
  }

  none
}

fn shifted(day: Date, days: Int) -> Date {
  day.plus_days(days) else panic("every season is centuries from the calendar's ends")
}

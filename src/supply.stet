// Works out which days each delivery served, and when a home's oil or wood is likely to run out.
// Nobody measures the tank or the woodpile, so both come from the rhythm of the deliveries.
import time { Date }
import ./delivery { Delivery, Fuel }
import ./heat
import ./home { FloorArea }
import ./policy { Policies }
import ./units { DegreeDays, Kwh }
import ./weather { Weather }

// Oil or wood lasts no longer than this after its latest delivery.
const max_days_served = 365

// A delivery tops up the stock if the house would have had to burn fuel at over this many times the
// expected rate to have emptied it. That's only assumed for so long, or the houses that most need
// repairs would seem to be stockpiling.
const implausible_burn = 3
const max_stockpiling: DegreeDays = 1_000

// A home's own rate of burning is used once its deliveries have spanned this much cold.
const min_history: DegreeDays = 300

// Each day goes by its own season's policy, so a delivery is spread the same way whichever season
// is asked about.
pub data House { area: FloorArea, policies: Frozen<Policies>, winter: Frozen<Weather> }

pub fn House.cold_on(self, day: Date) -> DegreeDays {
  @winter.degree_days_on(day, @policies.on(day))
}

fn House.cold(self, first: Date, last: Date) -> DegreeDays {
  first.through(last).sum(day => @cold_on(day))
}

// For so much cold, by the policy that's in force on `day`.
pub fn House.expected_heat(self, cold: DegreeDays, day: Date) -> Kwh {
  heat.expected(@area, cold, @policies.on(day))
}

fn House.useful_heat(self, delivered: Delivery) -> Kwh {
  heat.useful(delivered, @policies.on(delivered.date))
}

// The days that one delivery served. It's an estimate until a later delivery shows that it's gone.
pub data Span { fuel: Fuel, heat: Kwh, first: Date, last: Date, is_estimate: Bool }
  where first <= last

// `date` is the first day that the stock won't cover, or none if that's over a year after its
// latest delivery.
pub data Refill { fuel: Fuel, date: Date? }

pub data Supply { spans: List<Span> = [], refills: List<Refill> = [] }

// `deliveries` are all of the home's, in any order.
pub fn House.supply(self, deliveries: [Delivery]) -> Supply {
  var found = Supply {}
  for billed in deliveries {
    first = billed.period_start else continue
    used = @useful_heat(billed)
    found.spans.push(Span {
      fuel: billed.fuel,
      heat: used,
      first,
      last: billed.date,
      is_estimate: false,
    })
  }

  for fuel in [Fuel.oil, Fuel.wood] {
    var stocks = @stocks(deliveries.filter(one => one.fuel == fuel).sorted_by(one => one.date))
    var current = stocks.pop() else continue
    date = @runs_out(current, @burn_rate(stocks, current.first()))
    if date is some(empty) { current.end_before(empty) }

    for used in stocks { found.spans.append(used.spans(self, is_estimate: false)) }
    found.spans.append(current.spans(self, is_estimate: true))
    found.refills.push(Refill { fuel, date })
  }

  found
}

// One delivery and those that topped it up, oldest first. They're all used up on `last`.
data Stock { deliveries: List<Delivery>, heat: Kwh, last: Date }

fn Stock.first(self) -> Date { @deliveries[0].date }

fn Stock.latest(self) -> Date { @deliveries[@deliveries.size - 1].date }

// A delivery always serves its own day, however small it is.
fn Stock.end_before(edit self, day: Date) {
  if day <= @last {
    @last = if day > @latest() { shifted(day, -1) } else { @latest() }
  }
}

fn Stock.spans(self, house: House, is_estimate: Bool) -> List<Span> {
  @deliveries.map(one => {
    Span { fuel: one.fuel, heat: house.useful_heat(one), first: one.date, last: @last, is_estimate }
  })
}

// `deliveries` are of one fuel, oldest first.
fn House.stocks(self, deliveries: [Delivery]) -> List<Stock> {
  var stocks = List<Stock>()
  for one in deliveries {
    (added, last) = (@useful_heat(one), shifted(one.date, max_days_served - 1))
    if not stocks.is_empty() {
      edit stock = stocks[stocks.size - 1]
      if @is_top_up(stock, one.date) {
        stock.deliveries.push(one)
        stock.heat += added
        stock.last = last
        continue
      }

      stock.end_before(one.date)
    }

    stocks.push(Stock { deliveries: [one], heat: added, last })
  }

  stocks
}

fn House.is_top_up(self, stock: Stock, day: Date) -> Bool {
  if day == stock.latest() { return true }
  if time.days_between(stock.first(), day) >= max_days_served { return false }
  cold = @cold(stock.first(), shifted(day, -1))
  cold < max_stockpiling and @expected_heat(cold, stock.first()) * implausible_burn < stock.heat
}

// The heat taken from one fuel for each degree day, judged by the stocks that were used up in the
// year before `day`. Without those, the fuel is taken to heat the whole house, so that a home with
// several fuels is warned early rather than late.
fn House.burn_rate(self, used: [Stock], day: Date) -> Kwh {
  recent = used.filter(stock => time.days_between(stock.last, day) <= 365)
  cold = recent.sum(stock => @cold(stock.first(), stock.last))
  if cold < min_history { return @expected_heat(1, day) }
  (recent.sum(stock => stock.heat) * DegreeDays(1).units).div(cold.units, :half_up)
}

fn House.runs_out(self, stock: Stock, burn_rate: Kwh) -> Date? {
  var left = Kwh(0), arrived = 0
  for day in stock.first().through(stock.last) {
    while stock.deliveries.get(arrived) is some(one) and one.date == day {
      left += @useful_heat(one)
      arrived += 1
    }

    cold = @cold_on(day)
    need = (burn_rate * cold.units).div(DegreeDays(1).units, :half_up)
    if need > left and arrived == stock.deliveries.size { return day }
    left -= min(need, left)
  }

  none
}

fn shifted(day: Date, days: Int) -> Date {
  day.plus_days(days) else panic("every season is centuries from the calendar's ends")
}

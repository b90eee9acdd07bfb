// What a supplier reports, and who pays for it.
import time { Date }
import unicode
import server/store
import ./calendar
import ./delivery { Delivery }
import ./level { Level, OnHand }
import ./policy { Policy }
import ./units { Amount, Dollars }
import ./weather { Reading }

pub type InvoiceNumber = Text where not it.is_blank() and it.size <= 64

// What a supplier says that they delivered and charged.
pub data Report {
  supplier_id: Text,
  business: Text,
  number: InvoiceNumber,
  home_id: Text,
  delivery: Delivery,
  amount: Amount,
  is_emergency: Bool,
  level_before: OnHand? = none,
}

pub fn Report.level(self) -> Level? {
  quantity = try @level_before
  Level { fuel: @delivery.fuel, date: @delivery.date, quantity, source: :delivery }
}

// A business may have several accounts, and its invoice numbers are the same from any of them.
pub fn Report.number_key(self) -> (Text, Text) {
  (unicode.name_key(@business), unicode.name_key(@number))
}

// Electricity bills with the same key are from one business, for one home and `day`'s season.
pub fn Report.meter_key(self, day: Date) -> (Text, Text, Int) {
  (unicode.name_key(@business), @home_id, calendar.starting_year(day))
}

// Two reports with the same key are about the same delivery, even if their amounts differ.
pub data DeliveryKey is Ordered { number: (Text, Text), home_id: Text, fuel: Text, date: Date }

pub fn Report.delivery_key(self) -> DeliveryKey {
  DeliveryKey {
    number: @number_key(),
    home_id: @home_id,
    fuel: @delivery.fuel.name,
    date: @delivery.date,
  }
}

// Two reports with the same key may be one load, whoever sent them and under whatever number.
pub data LoadKey is Ordered { home_id: Text, fuel: Text, date: Date, quantity: Int, amount: Int }

pub fn Report.load_key(self) -> LoadKey {
  LoadKey {
    home_id: @home_id,
    fuel: @delivery.fuel.name,
    date: @delivery.date,
    quantity: @delivery.quantity.units,
    amount: @amount.units,
  }
}

// For two reports of one delivery, which may differ in who sent them, how names were typed and the
// level that they give.
pub fn Report.has_details_of(self, other: Report) -> Bool {
  self == (Report {
    ..other,
    supplier_id: @supplier_id,
    business: @business,
    number: @number,
    level_before: @level_before,
  })
}

// The last three are emergencies.
pub table Urgency  | is_protected: Bool {
  routine          | false
  awaiting_weather | true
  dangerous_cold   | true
  safe_weather     | false
}

// An emergency is usually reported before its day's reading is entered, and mustn't wait for it.
pub fn emergency_urgency(terms: Policy?, reading: Reading?) -> Urgency {
  threshold = terms?.dangerous_cold_c else return :awaiting_weather
  low = reading?.low_c else return :awaiting_weather
  if low <= threshold { :dangerous_cold } else { :safe_weather }
}

pub data Shares { allowance: Dollars, hardship_fund: Dollars, household: Dollars }

// Who pays what the allowance doesn't.
pub type Payer = household | hardship_fund

pub fn Shares.of(self, payer: Payer) -> Dollars {
  match payer {
    :household => @household
    :hardship_fund => @hardship_fund
  }
}

pub fn total(all: [Shares]) -> Shares {
  Shares {
    allowance: all.sum(shares => shares.allowance),
    hardship_fund: all.sum(shares => shares.hardship_fund),
    household: all.sum(shares => shares.household),
  }
}

fn divide(amount: Amount, available: Dollars, urgency: Urgency) -> Shares {
  allowance = min(amount, available)
  excess = amount - allowance
  if urgency.is_protected {
    Shares { allowance, hardship_fund: excess, household: 0 }
  } else {
    Shares { allowance, hardship_fund: 0, household: excess }
  }
}

pub type Reason = Text where not it.is_blank() and it.size <= 1_000
pub data Cancellation { reason: Reason, staff_id: Text, at: Moment }

pub type Invoice {
  pub readonly report: Report,
  pub readonly urgency: Urgency,
  pub readonly shares: Shares,
  // A cancelled invoice stays on record as it was, but nobody pays it.
  pub cancellation: Cancellation? = none,
}
  claim 0 <= @shares.allowance <= @report.amount
  claim 0 <= @shares.hardship_fund <= @report.amount
  claim 0 <= @shares.household <= @report.amount
  claim @shares.allowance + @shares.hardship_fund + @shares.household == @report.amount
  claim @report.is_emergency == (@urgency is not :routine)
  claim if @urgency is :dangerous_cold | :awaiting_weather { @shares.household == 0 }
  claim if @urgency is :routine | :safe_weather { @shares.hardship_fund == 0 }

pub Invoice is store.Row

pub fn Invoice.is_payable(self) -> Bool { @cancellation is none }

// What the office knows about a delivery's season, day and home. The hardship fund's balance is
// left out on purpose, since an empty fund mustn't stop an emergency.
pub data Circumstances { terms: Policy?, reading: Reading?, allowance_left: Dollars }
  where allowance_left >= 0

// For claims: the office's records show that the day wasn't dangerously cold.
pub spec fn is_known_safe(terms: Policy?, reading: Reading?) -> Bool {
  terms is some(council) and reading is some(day) and day.low_c > council.dangerous_cold_c
}

pub spec fn Report.is_over_price(self, terms: Policy?) -> Bool {
  policy.is_over_price(terms, @delivery.fuel, @delivery.quantity, @amount)
}

pub fn Invoice.new(report: Report, known: Circumstances) -> Invoice {
  spec may_be_in_danger = report.is_emergency and not is_known_safe(known.terms, known.reading)
  claim result.urgency.is_protected == may_be_in_danger
  claim result.report == report
  claim result.shares.allowance == min(report.amount, known.allowance_left)
  claim if may_be_in_danger {
    result.shares.household == 0
  } else {
    result.shares.hardship_fund == 0
  }

  urgency: Urgency = if report.is_emergency {
    emergency_urgency(known.terms, known.reading)
  } else {
    :routine
  }

  Invoice { report, urgency, shares: divide(report.amount, known.allowance_left, urgency) }
}

// Looks at an emergency again, after its day's reading or its season's policy has changed. Once the
// cold is known to have been dangerous, the fund's help is never taken back.
pub fn Invoice.review(edit self, known: Circumstances) {
  claim @report == old @report and @cancellation == old @cancellation
  claim if old @urgency is :routine | :dangerous_cold { self == old self }
  claim if @report.is_emergency and not is_known_safe(known.terms, known.reading) {
    @shares.household == 0
  }

  claim if old @urgency is :awaiting_weather and is_known_safe(known.terms, known.reading) {
    @shares.hardship_fund == 0
  }

  claim self == old self
    or @shares.allowance == min(@report.amount, old @shares.allowance + known.allowance_left)

  latest = emergency_urgency(known.terms, known.reading)
  is_settled = match @urgency {
    :routine | :dangerous_cold => true
    :safe_weather => latest is :safe_weather
    :awaiting_weather => false
  }

  if is_settled { return }
  @urgency = latest
  @shares = divide(@report.amount, @shares.allowance + known.allowance_left, latest)
}

// Moves as much of the household's or the fund's share to the allowance as there's now room for.
pub fn Invoice.draw_more(edit self, allowance_left: Dollars) {
  require allowance_left >= 0
  claim @shares.household == max(old @shares.household - allowance_left, 0)
  claim @shares.hardship_fund == max(old @shares.hardship_fund - allowance_left, 0)
  claim @report == old @report and @cancellation == old @cancellation

  @shares = divide(@report.amount, @shares.allowance + allowance_left, @urgency)
}

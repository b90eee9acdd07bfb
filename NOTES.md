# Notes

## Rules that must always hold

README.md says how each of these is checked, under the same numbers.

1. A colder winter never lowers my home's allowance.
2. My emergency delivery in dangerous cold is never refused, whatever well-formed level comes with it,
   and the hardship fund pays whatever my allowance doesn't.
3. Every invoice is divided to the cent among the allowance, the hardship fund and the household.
4. I'm not billed while my allowance has money left, and it never pays more than it has left or takes
   back what it has paid. Once a cancellation or a settlement has dealt with my home, neither I nor
   the fund pays anything of that season while my allowance has money left, and neither pays more
   than before.
5. No delivery is paid for twice, and none that was accepted is lost. If two invoices have the same
   home, fuel, date, quantity and amount, staff see the later one as doubtful, and no report is
   refused for that.
6. Spreading a delivery over its days neither adds heat nor loses any.
7. Other households can't see my home's support, deliveries, heat or levels, or change my levels.
8. Between two levels, no fuel is lost or counted twice: the first level, the deliveries and what's
   unexplained add up to exactly what's burned and the second level.
9. No level changes anyone's money.
10. A report is refused or doubted for its price only if it's over its own season's limit. One that's
    refused costs nobody anything, and its supplier can send it again corrected, under the same number.
11. No home is given an address that another home has.
12. An estimate's heat never counts against my home, and adding an estimate to the same known heat
    never puts it on the repair list. What I had on hand at my latest level is an estimate until
    another level shows that it was burned. A level may still change which days are known, and so
    list my home: delivery dates can't settle when fuel was burned, and a needless visit costs less
    than a missed repair.
13. A stretch in which I burned nothing never lowers my home's rate of burning, though its days age
    my home's history like any others.

## Other rules

These are the ones that neither SPEC.md nor README.md gives.

### Allowances

- A day counts as normal for its month until it has a reading, so a mild winter lowers an allowance.
- What's left on June 30 doesn't carry over.
- A change to a home's size applies to every season's allowance, but divides no invoice again.

### Invoices

- An invoice belongs to the season of its `date`, which for electricity is the last day billed.
  Invoices draw on the allowance in the order that they're reported.
- Accounts with the same `business` are one supplier, with one set of invoice numbers. Each account
  lists only the invoices that it reported.
- Case and outer spaces are ignored, in an invoice's number and in a business's name.
- Overlapping electricity bills that are on record, such as an emergency's or another business's, are
  each paid and counted as heat.
- A doubt can't be dismissed, so of two identical invoices, cancel the later. If both loads were real,
  the later stays listed.
- Electricity bills can look repeated too, even if their periods start on different days.
- A cancelled invoice stays in the lists with its reason and its last shares, but counts toward no
  total and no heat.
- After a cancellation, what that home has left for the season pays the household's shares first and
  then the fund's, each in the order reported. Settling a season does that for every home. So a
  cancellation that's made while a typing slip has raised the allowance spends the slip.

### Emergencies

- The supplier says whether a delivery is an emergency, at any quantity.
- Even an emergency has to be well formed, be for a known home and not be dated in the future.
- Since an emergency can get `already_recorded`, a second load that day needs its own number, and one
  that was wrongly reported as routine has to be cancelled first.
- The hardship fund covers the excess until the day's reading and the season's policy are entered,
  which is the whole invoice if there's no policy. If the day was safe, the excess then goes to the
  household.
- An emergency that's awaiting its weather is divided afresh whenever one of the season's readings or
  its policy is saved. It takes what the allowance then has left, ahead of the household's bills and
  with no settlement. So a typing slip can move the fund's share to the allowance for good.
- The exception is a policy that sets, changes, repeats or removes a price limit, and is otherwise as
  it was. That changes no invoice. An unchanged policy that has no limit does divide them afresh.
- A corrected reading or policy that makes a day dangerous moves its emergencies' excess to the
  fund. One that makes a dangerous day safe doesn't move it back.
- A fund that runs out is overdrawn, and staff see a negative balance. A season without a policy has a
  budget of 0.

### Who sees what

- A supplier can report for any home, and so can learn from its shares what's left of any allowance.
- A household that moves in sees the home's earlier invoices and levels, and inherits what's left of
  its allowance.
- Staff and the household can each replace or remove a level that the other entered. A supplier sees
  only the levels on its own invoices.
- Staff set first and forgotten passwords, and so could sign in as a household or a supplier.

### Levels

- Levels and deliveries may arrive in any order, with the same result.
- A `level_before` plays no part in whether a report is a repeat or `was_cancelled`. A repeat keeps
  the first report's level, or its lack of one.
- Only entering a level needs a policy. An emergency's level counts, and is listed, without one.
- Removing a level of electricity, or one dated in the future or before July 2000, gets 400, as
  entering it does. An unknown fuel or an impossible date gets 404.
- A stretch may cross seasons. It runs from its first level's date to the day before its second's.
- What a stretch burned becomes heat by the policy of its first day, and is spread over its days by
  cold. It counts as a used-up stock does, for repairs and for the home's rate. If it burned 0, it
  still counts for repairs, but neither its heat nor its cold counts toward the rate.
- A stretch with `unexplained` fuel has no heat, doesn't count toward the rate, and for repairs is as
  if that fuel went unreported.
- A level that begins no stretch is treated as a delivery of that much, which begins a new stock. So
  refill dates start from the latest level. That stock, with its top-ups, always stays an estimate,
  whether or not the level ends a stretch. The stocks after it count as any others do.
- A level that ends no stretch is taken to be the newest fuel. It's taken off the deliveries since
  the previous level, latest first and a day's largest first, and then off that level. One that's
  wholly taken off is ignored. Stocks are formed from what remains, and end before the level's date.
  The last of them always stays an estimate.
- An estimate counts toward neither repairs nor the rate.

### Heat, refills and repairs

- Outside a stretch, oil or wood serves from its day until the next delivery or level of that fuel,
  for at least a day, and for at most a year after its last top-up. Heat is shared evenly if none of
  the days was cold.
- A delivery is a top-up, and is burned together with the one before, if the house would have
  needed over three times its expected heat to finish that one. This applies for the first 1,000
  degree days of a stock.
- A refill date uses the home's own rate for that fuel over the year before its latest stock, and
  idle days are part of that year. With under 300 degree days of history, it supposes that the fuel
  heats the whole house.
- A refill has its `likely_date` whenever that's at most 365 days after today, or has passed, however
  long ago the fuel came. It isn't listed once it's over a year overdue. A stock that lasts over a
  year still has its heat spread over just one.
- A delivery's heat goes by the policy of its date's season, and a day's cold by that day's. For this,
  a season with no policy takes the latest one before it, or else the first.
- A home is judged for repairs on days that have a reading, at least 10 degree days and some known
  heat, and needs 30 of them. An estimate's heat isn't counted. Its days are judged on their other
  heat, but only count toward the 30 if that already exceeds what's expected. So adding an estimate
  to the same known heat can leave a home unassessed, but can't raise its percentage.
- The latest stock of oil or wood is an estimate, so a home that takes one load of wood a year can
  only be judged after the next load, or with two levels.
- A home is also listed if it's over the threshold on just the days for which one fuel is known, given
  30 of them. The worst finding is shown.

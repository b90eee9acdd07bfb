# Winter Heating Allowance

This is an HTTP service for a First Nation's housing office, which helps its households pay for heat.
It gives each home an allowance that reflects the size of the house and the cold of the winter.

Staff enter the homes, the daily temperatures and the council's policy. Suppliers report deliveries of
oil, firewood and electricity, and each report becomes an invoice. A household sees how much support
it has left and when it's likely to need a refill, and staff get a list of homes to check for repairs.

A season runs from July 1 to June 30, and is named by the year that it starts in. In each,

    allowance = base amount + rate × floor area × degree days

where a day's degree days are how far its mean was below 18 °C. The allowance pays each invoice until
it runs out, and the household pays the rest. For an emergency in dangerous cold, the hardship fund
pays the rest instead. If an allowance rises later, nothing is refunded until staff settle the season,
so that a typing slip can be corrected first. NOTES.md has the finer rules.

## Running it

Build the service and start it, from this folder. It prints `ready 8080` once it's listening.

    stet build
    ADMIN_NAME=admin ADMIN_PASSWORD='choose a passphrase' TIME_ZONE=America/Regina tmp/main

Then paste this example into bash in a second terminal. It needs python3, curl 7.82 or later, and a
service that has no data yet. The office sets up one home, a supplier reports an emergency delivery
on a night of −41 °C, and the household looks at its support.

```sh
api() { curl -s -X "$1" "127.0.0.1:8080$2" ${token:+-H "Authorization: Bearer $token"} ${3:+--json "$3"}; echo; }
field() { python3 -c "import json, sys; print(json.load(sys.stdin)['$1'])"; }
log_in() { token=; token=$(api POST /login "{\"name\": \"$1\", \"password\": \"$2\"}" | field token); }

log_in admin 'choose a passphrase'
api PUT /seasons/2026/policy '{"base_dollars": 300, "dollars_per_m2_degree_day": 0.002,
  "hardship_budget": 25000, "dangerous_cold_c": -30,
  "normal_means_c": [-22, -19, -11, -1, 7, 14, 18, 16, 9, 2, -9, -18]}'
api POST /temperatures '{"days": [{"date": "2027-01-05", "mean_c": -34.5, "low_c": -41}]}'
home=$(api POST /homes '{"address": "1 River Road", "floor_area_m2": 92.5}' | field id)
api POST /accounts '{"name": "ann", "password": "her first passphrase",
  "access": {"role": "household", "home_id": "'$home'"}}'
api POST /accounts '{"name": "north", "password": "their first passphrase",
  "access": {"role": "supplier", "business": "North Fuels"}}'

log_in north 'their first passphrase'
api POST /deliveries '{"invoice_number": "N-101", "home_id": "'$home'", "fuel": "oil",
  "quantity": 900, "date": "2027-01-05", "amount": 1850.40, "is_emergency": true}'

log_in ann 'her first passphrase'
api GET /seasons/2026/homes/$home/support
```

The last line that it prints is what the household sees, which is spread out here:

```json
{"address": "1 River Road", "allowance": 1589.91, "allowance_in_normal_winter": 1587.60,
 "remaining": 0.00, "paid": {"allowance": 1589.91, "hardship_fund": 260.49, "household": 0.00},
 "degree_days": 6972.5, "days_with_readings": 1,
 "refills": [{"fuel": "oil", "likely_date": "2027-03-09", "is_overdue": false}]}
```

The one bitter day has raised Ann's allowance from $1,587.60 to $1,589.91. The oil cost $1,850.40, so
it used all of that, and the hardship fund paid the other $260.49. Ann pays nothing. Her tank will
likely need a refill on March 9, 2027, and after that day `is_overdue` is true.

To run the checks, use `stet prove --thorough` and then `stet test --thorough --scripts`.

## What's proved

The compiler proves everything in this section, for every input. Three limits apply to it all:

- Proofs are about requests that finish, so they don't rule out a panic, or running out of time or
  room. They take Stet's store and sign-in on trust.
- "Every route" and "no route" cover the whole service, including routes that are added later. Most
  other proofs are about the function that does the work, and not about the route that calls it.
- An emergency is *protected* unless the stored reading and policy show that its day was safe. So on
  a day with no reading yet, any report that its supplier calls an emergency is protected.

The numbers are those of the rules in NOTES.md. Rules 12 and 13 are only tested.

1. **Cold.** The allowance that a household is shown and charged against is the formula above, to the
   nearest cent, for the stored home, policy and readings from July 1 to June 30. With the same
   policy and floor area, it's no lower in a winter that's as cold or colder on every day, or has
   more degree days in all. It's never below the base amount.
2. **Emergencies.** `POST /deliveries` accepts a well-formed, protected emergency for a known home,
   with any well-formed level, unless that delivery is already on record. Once the request reaches
   the handler, only the store can refuse it. No route makes a household pay for a protected
   emergency, though the emergency can use up its allowance. The fund pays nothing of a routine
   delivery.
3. **Shares.** Every invoice's three shares add up to its amount, and none is negative.
4. **Balances.** What a home is shown as paid and remaining adds up just its own uncancelled
   invoices of that season.
   - On every route, an allowance pays more only out of what it has left, and takes nothing back, and
     a household or the fund is charged more only if the allowance is spent.
   - A delivery or a cancellation changes no invoice of another home or season.
   - After a cancellation, neither the household nor the fund pays anything of that home's season
     unless its allowance is spent, and neither pays more of any invoice than before.
   - A settlement does the same for every home, and changes no other season. Each refund that it
     lists is what that invoice's shares fell by.
5. **Repeats.** No route adds a second uncancelled invoice for a delivery, or alters or removes a
   report. A delivery is known by its business, invoice number, home, fuel and date, so the same oil
   or wood under another number is paid again.
   - An invoice's doubts include `looks_repeated` exactly when an earlier uncancelled one has its home,
     fuel, date, quantity and amount.
   - Except as a protected emergency, no route adds a cancelled invoice unchanged, or an electricity
     bill that overlaps one from the same business for that home.
   - An accepted report is on record with the details that were sent, and a repeat or a refusal changes
     no record.
   - A well-formed report is accepted if its season has a policy and its business hasn't used its
     number, unless it overlaps a bill, repeats a cancelled invoice or is over the price.
6. **Heat.** When heat is spread over days, the daily shares add up to it, and none is negative.
7. **Privacy.** A page of invoices has only the caller's own, unless they're staff.
   - A household learns nothing of other homes from support, heat, levels or the list of homes, even
     by being refused.
   - A supplier learns nothing of other businesses' invoices or of entered levels from those routes,
     or from whether and why a report is refused. But its own `shares` do show what others left of
     an allowance.
   - On every route, only staff and the home's household change its entered levels. Any supplier can
     still add a level to any home, as a report's `level_before`.
8. **Stretches.** A *level* is a measurement of a home's tank or woodpile. Just one counts for each
   fuel and date, which is an entered one or else the lowest. Two consecutive ones make a *stretch*
   exactly when they're at most 400 days apart. For each stretch, first level + deliveries +
   `unexplained` = `burned` + second level, exactly. The deliveries are that fuel's, from the first
   level's date to the day before the second's. One of `burned` and `unexplained` is 0, and neither is
   negative.
9. **Levels and money.** On every route, a change to the entered levels changes no other record.
   Allowances and balances don't depend on entered levels. Whether a new invoice is accepted, and
   its shares, depend neither on those nor on its `level_before`.
10. **Prices.** No route adds an invoice that's over its own season's limit, except a protected
    emergency. A report is refused for its price only if it's over that limit and no other reason
    applies, and an invoice's doubts include its price exactly when it's over. By rule 5, a refused
    report changes no record, and a corrected one is accepted as any other is. Saving a policy that
    differs only in its limits changes no invoice.
11. **Addresses.** No route adds a home with an address that another has, or moves one to it, ignoring
    case and outer spaces.

It's also proved who may change what. On every route, only staff change homes, policies, readings, or
which home or business an account belongs to. Only staff cancel an invoice, and that's final. Only a
supplier's account adds an invoice, and only as that account. No route removes a home.

As the service runs, it checks again who may change those records and entered levels, that no
household pays for a protected emergency, and the first sentence of rule 5.

## What's only tested

Nothing in this section is proved. Tests check it on chosen or random inputs.

- **Refill dates and the repair list** are only tested, and so is what levels do to them. That includes
  rule 12, that an estimate never counts against a home, and rule 13, that a stretch which burned
  nothing doesn't lower its rate. Rule 13 is tested with histories that span under a year.
- **Routes.** Tests check that a route gives its function the right caller, date and figures, and that
  it shows the answer, invoice or error correctly.
- **Emergencies (rule 2).** Tests check the fund's totals, and that a safe reading moves a waiting
  emergency's excess to the household. They also check that when memory or the disk is full, routine
  deliveries get 507 while emergencies go on into a small reserve.
- **Balances (rule 4).** Tests check which of several invoices draws first, the order of repayment, and
  that a settlement lists all of its refunds, in order.
- **Repeats and doubts (rule 5).** Tests check that a repeat gets 200, and that deliveries survive
  crashes, retries and races. They also check the doubts other than `looks_repeated` and
  `price_too_high`, the order of the doubts, and that the list leaves no doubtful invoice out.
- **Heat (rule 6).** Tests check converting the fuel, choosing the days, weighting them by cold and
  adding up a season's days, with levels and without.
- **Privacy (rule 7).** Tests check the routes that the proofs don't name, the pages' cursors, and that
  pages leave nothing out. They also check that a supplier sees only homes' addresses, and that an
  outsider who enters or removes a level gets 404.
- **Levels (rules 8 and 9).** Tests check gathering a home's levels and uncancelled deliveries from the
  store, that their order of arrival doesn't matter, and that the list of levels is complete and in
  order. They also check that a `level_before` changes no share when an invoice is divided again.
- **Prices (rule 10).** Tests check that limits make no difference to the answers that aren't about
  price.
- **Addresses (rule 11).** Tests check that a free address, or a home's own, is accepted.
- **Accounts.** Tests check who may settle a season, add staff, reset a password or close an account.
  They also check logging out, and the warning about the admin's name.

Three tests compare the service with a plain version of its rules: src/books.tests for the money,
src/doubts.tests for refusals and doubts, and src/stretches.tests for heat and refill dates.
test/run.stet runs the built server with 1,000 homes. test/full_memory.stet fills its memory and
restarts it with more, but the rest of the recovery from a full store has only been tried by hand.

Nothing checks how long a reply takes, or what an invoice's id tells of the order in which reports
arrived.

## Known limits

Delivery dates can't show when fuel was burned, so refill dates and the repair list are estimates.
Both are surer for a home that [takes levels](#taking-a-level).

**A refill date can be late** in these cases:

- The home ran dry and has no levels, so its fuel seems to have lasted until the next delivery. For a
  home of 100 m² in the example's normal weather, 200 L on January 5 is due on January 17. If the load
  before it was 200 L on October 1, the date is March 17.
- The tank ran dry partway through a stretch, since all of the stretch's cold counts toward the rate.
  After 10 L and then 0 L two months later, 20 days of oil get no `likely_date`. So enter a level of 0
  on the day that it runs out.
- The home's other fuel has run out, so this one now has to heat more of the house than it used to.
- The home uses electricity steadily. That covers less of its need in deep cold, so its oil or wood
  then goes faster than its rate says.
- A supplier gave a `level_before` that's too high. Entering the right level for that date mends it.
- The home has had a long idle spell, since the rate only looks back a year, idle days included. A
  drafty house can then lose its own rate, and get a sound house's later date.

**A refill date can be early** in these:

- A delivery came with no level, so what was on hand is taken to be gone. So keep taking levels,
  ideally at each delivery.
- The home has a spare tank or woodpile that's never used. A stretch that burned nothing doesn't count
  toward the home's rate, since the home may have run dry. With no other history, that fuel is
  supposed to heat the whole house.

**A sound home can be listed for repairs** in these:

- It stocks up and has no levels, so fuel that it still has seems to have been burned.
- It uses much electricity for other things, since all electricity counts as heat.
- A level changes which of its days are known, and leaves just the heavy ones. Say that the same home
  gets 300 L on October 1, 750 L on November 25 and 500 L on January 1. It isn't listed, but wood
  levels of 0 on the last two dates list it at 143%.

**Some mistakes aren't caught:**

- Electricity has no top price, so an overpriced bill is neither refused nor doubted.
- A repeated load whose details differ, even by a cent or a day, can go unnoticed.
- Another spelling of an address, such as "9 Lake Rd" for "9 Lake Road", counts as another home, and
  gets its own allowance.

## Reference

### Settings and the admin

The service listens on `HOST` and `PORT` (127.0.0.1:8080), and keeps its data in `DATA` (data/).
`TIME_ZONE` (UTC) says when the community's day begins. `ADMIN_NAME` and `ADMIN_PASSWORD` add an admin.

The admin from the settings outranks the admins that are added through the API, and can close their
accounts. To replace that admin, or if their password is lost, restart with an `ADMIN_NAME` that's
never been used. The new admin outranks everyone so far. If the name belongs to someone who isn't an
admin, or to an admin from the settings whose account was closed, nobody is added, and the log warns
that "no working admin has the admin's name". A working admin's name adds nobody and logs no warning,
and that admin keeps their password and rank.

### Routes

| Route | Who | What |
|-|-|-|
| `POST /login`, `GET /healthz` | anyone | A login returns a bearer `token` |
| `POST /logout`, `POST /password` | signed in | The second takes `old_password` and `new_password` |
| `GET /accounts`, `POST /accounts` | staff | A `role` is `household` or `supplier`, or from an admin, `staff` or `admin` |
| `PUT /accounts/:id/password`, `DELETE /accounts/:id` | staff | Resets the `password` of, or closes, an account of a lower rank |
| `GET /homes` | signed in | A household sees its own, and a supplier just the addresses |
| `POST /homes`, `PUT /homes/:id` | staff | Adds or corrects a home |
| `PUT /seasons/:season/policy` | staff | Sets the whole policy |
| `POST /temperatures` | staff | Adds or corrects readings, about 1,400 at a time |
| `GET /seasons/:season/policy`, `…/temperatures` | signed in | What allowances are worked out from |
| `POST /deliveries` | suppliers | Returns the invoice and its `shares` |
| `GET /seasons/:season/invoices` | signed in | One's own, or all for staff. Pass a page's `next` as `?from=` |
| `GET /doubtful-invoices` | staff | Those of any season that may be mistakes, shaped and paged likewise |
| `POST /invoices/:id/cancel` | staff | Takes a `reason`. The supplier can then report it again, corrected |
| `POST /seasons/:season/settle` | staff | Has what each allowance has left repay its household, and then the fund |
| `GET /seasons/:season/homes/:id/support` | its household, staff | The allowance, what's paid and remaining, and refill dates |
| `GET /seasons/:season/homes/:id/heat` | its household, staff | Each day's useful heat, by fuel |
| `GET /seasons/:season/homes/:id/levels` | its household, staff | The `levels` that count, by date, oil first |
| `PUT /homes/:id/levels/:fuel/:date` | its household, staff | Enters or replaces a level's `quantity` |
| `DELETE /homes/:id/levels/:fuel/:date` | its household, staff | Removes an entered level, or gets 404 |
| `GET /seasons/:season/hardship-fund` | staff | Its budget, what it has paid, and what remains |
| `GET /seasons/:season/repairs` | staff | Homes `to_check`, worst first, and those `not_assessed` for lack of data |

A failure looks like `{"error": "no_policy", "message": "…"}`. A page has up to 100 invoices, or up to
its `?limit=`, which is from 1 to 500.

### Homes

Adding a home, or changing its address, gets 409 `address_used` and saves nothing if another home has
that address, ignoring case and outer spaces. Homes that were already on record with one address stay
as they are, and a correction that keeps a home's own address is always accepted.

### Policies

A policy may set a top price, as `max_dollars_per_litre` for oil and `max_dollars_per_cord` for wood.
Each is from 0.001 to 100,000, with at most three decimals. One that's left out means no limit, even
if the policy had one before. Setting a limit changes no invoice on record, but those that are over it
are listed as doubtful.

A policy may also set these. The defaults are rough, so check them against local houses and fuels.

| Field | Default | Meaning |
|-|-|-|
| `base_temperature_c` | 18 | Degree days are counted below this |
| `kwh_per_m2_degree_day` | 0.035 | The heat expected of a house in good repair |
| `repair_threshold_percent` | 130 | A home that uses more of the expected heat than this is listed |
| `oil`, `wood`, `electricity` | 10.7 at 80%, 5,500 at 60%, 1 at 100% | Each is `{"kwh_per_unit": …, "efficiency_percent": …}` |

### Deliveries

A `quantity` is litres of `oil`, full cords of `wood` or kWh of `electricity`. An electricity bill
also needs a `period_start`, and covers the days from then through its `date`. An oil or wood report
may have a `level_before`, which its invoice shows, and which is a level until that's cancelled.

A new delivery gets 201, and the same report again gets 200 and the same invoice. A delivery gets
409 `already_recorded` if it's on record with other details. Unless it's an emergency in dangerous or
still unknown cold, it also gets 409 for the first of these that applies:

- `no_policy`: its season has no policy.
- `invoice_number_used`: an uncancelled invoice from its business has its number.
- `was_cancelled`: it repeats a cancelled invoice, with the same delivery, quantity, amount, period
  and emergency flag. If the cancellation was a mistake, the supplier uses a new number.
- `period_overlaps`: it shares two or more days with an uncancelled electricity bill from its
  business for the same home, in any season.
- `price_too_high`: its amount is more than its quantity times its season's limit for that fuel,
  rounded up to a cent. The message gives the most that it could be. Nothing is saved, so the
  supplier can send it again, corrected, under the same number.

An invoice's `urgency` is `routine`, or for an emergency, `awaiting_weather`, `dangerous_cold` or
`safe_weather`. Cold is dangerous if the day's low is at or below `dangerous_cold_c`. An emergency's
`idempotency-key` header is ignored. Any other report that repeats its key within a day gets the
first reply, even if that invoice has been cancelled.

### Doubts, cancellations and settlements

The doubtful invoices are the uncancelled ones that any of those five reasons is true of now, going
by the invoices that were reported before each. Its `doubts` names them, in that order. An emergency
that's resent with a corrected date is paid twice until staff cancel one, so check this list often.
An emergency that's over the price is paid too, and if its day turns out to have been safe, the
household is billed its excess until staff cancel it.

An uncancelled invoice is also doubtful while an earlier uncancelled one, from any business, has the
same home, fuel, date, quantity and amount. That doubt is `looks_repeated`, and comes last. Two equal
loads in a day do happen, so it refuses no report, and both are paid unless staff cancel one.

A cancellation needs a `reason` that isn't blank, and a second one gets 409 `already_cancelled`.

A settlement answers `{"moved": […]}`, with an entry for each invoice that it changed, in the order
reported: `invoice_id`, `home_id`, `from_household` and `from_hardship_fund`. It can't be undone, so
check the policy, sizes and readings first. A season without a policy gets 409 `no_policy`. Other
writes wait for a settlement, and one that needs over 10 s is refused and changes nothing.

### Taking a level

A level is the litres of oil or full cords of wood on hand at the start of a date, before that day's
deliveries. It may be 0.

- **Oil:** read the gauge or dip the tank, and convert to litres. A 900 L tank at a quarter is 225.
- **Wood:** multiply the stack's length, height and depth in feet, and divide by 128. Count every pile.
- If fuel has already come that day, subtract it.

The household or staff enter it, and can replace or remove it. Going on from the example:

```sh
api PUT /homes/$home/levels/oil/2026-12-01 '{"quantity": 600}'
api PUT /homes/$home/levels/oil/2027-01-05 '{"quantity": 40}'
api GET /seasons/2026/homes/$home/levels
```

The second level shows that 560 L were `burned`, and Ann's refill date moves to March 1.

A supplier can instead add `level_before` to an oil or wood report. An entered level outranks a
reported one for the same fuel and date.

**It takes two levels to measure a house.** One only gives the refill date a fresh start. Two of the
same fuel, at most 400 days apart, make a stretch, and show what was burned between them. For the
repair list, they need 30 cold days with readings between them. What's on hand at the latest level
stays an estimate, and isn't held against the house until another level shows that it was burned.
Fuel that no delivery explains, such as wood that the household cut, is shown as `unexplained`, and
that stretch says nothing about the house. No level changes anyone's money.

A listed level has its `date`, `fuel`, `quantity` and `source`, which is `entered` or `delivery`. One
that ends a stretch also has `burned` and `unexplained`. A level gets 400 if it's of electricity, is
dated in the future, or isn't from 0 to 1,000,000 with at most three decimals. Entering one in a
season without a policy gets 409 `no_policy`.

## If the store fills up

A supplier's reports are unlimited, since a limit could refuse a real emergency. So a faulty or
stolen account can fill the store in minutes: about 150,000 short reports at a memory limit of 112 MB.
Writes then get 507, including everyone's emergencies once a small reserve is gone, or if the disk
takes no write at all. With a memory limit under 112 MB, logins can fail too while memory is full. A
flood of emergencies can also make that season's temperatures and policy get 422 `over_cpu`, however
much memory there is. To recover:

1. Tell suppliers to go on delivering, and to keep each report that got 507. It wasn't saved.
2. Restart with more room, on the same `DATA`. If the 507's `error` is `memory`, raise the limit, as
   with `STET_MEMORY=2G`, or move to a machine with more. Otherwise free or add disk space. Never
   delete files in `DATA`.
3. Find the flood's `supplier` in the season's invoices or the doubtful ones. Close that business's
   accounts, or reset their passwords, or they'll fill the new room too.
4. Cancel each false invoice, which takes a script if there are many. That gives back what they
   cost, and ends the 422s. It frees no room, since cancelled invoices stay on record, so keep the
   higher limit.
5. Have suppliers send their reports again, which is safe even if one was saved. Enter any
   temperatures that were refused.

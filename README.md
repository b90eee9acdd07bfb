# Winter Heating Allowance

An HTTP service for a First Nation's housing office. Staff enter homes, daily temperatures and the
council's policy, and suppliers report oil, firewood and electricity. Households see their remaining
support and likely refill date, and staff get a list of homes to check for repairs.

A season runs from July 1 to June 30, and is named by the year that it starts in. In each,

    allowance = base amount + rate × floor area × degree days

where a day's degree days are how far its mean was below 18 °C. The allowance pays each invoice until
it runs out, and the household pays the rest. For an emergency in dangerous cold, the hardship fund
pays the rest instead. NOTES.md has the finer rules, and some questions for the council.

## Running it

    stet build
    ADMIN_NAME=admin ADMIN_PASSWORD='choose a passphrase' TIME_ZONE=America/Regina tmp/main

It listens on `HOST` and `PORT` (127.0.0.1:8080), and keeps its data in `DATA` (data/). `TIME_ZONE`
(UTC) says when the community's day begins. This walk-through needs curl and python3:

```sh
api() { curl -s -X "$1" "127.0.0.1:8080$2" ${token:+-H "Authorization: Bearer $token"} ${3:+--json "$3"}; echo; }
field() { python3 -c "import json, sys; print(json.load(sys.stdin)['$1'])"; }
log_in() { token=; token=$(api POST /login "{\"name\": \"$1\", \"password\": \"$2\"}" | field token); }

log_in admin 'choose a passphrase'
api PUT /seasons/2026/policy '{"base_dollars": 300, "dollars_per_m2_degree_day": 0.002,
  "hardship_budget": 25000, "dangerous_cold_c": -30,
  "normal_means_c": [-22, -19, -11, -1, 7, 14, 18, 16, 9, 2, -9, -18]}'
api POST /temperatures '{"days": [{"date": "2027-01-05", "mean_c": -34.5, "low_c": -41}]}'
home=$(api POST /homes '{"address": "1 River Road", "floor_area_m2": 92.5}' | field id)
api POST /accounts '{"name": "ann", "password": "her first passphrase",
  "access": {"role": "household", "home_id": "'$home'"}}'
api POST /accounts '{"name": "north", "password": "their first passphrase",
  "access": {"role": "supplier", "business": "North Fuels"}}'

log_in north 'their first passphrase'
api POST /deliveries '{"invoice_number": "N-101", "home_id": "'$home'", "fuel": "oil",
  "quantity": 900, "date": "2027-01-05", "amount": 1850.40, "is_emergency": true}'

log_in ann 'her first passphrase'
api GET /seasons/2026/homes/$home/support
```

## Routes

| Route | Who | What |
|-|-|-|
| `POST /login`, `GET /healthz` | anyone | A login returns a bearer `token` |
| `POST /logout`, `POST /password` | signed in | The second takes `old_password` and `new_password` |
| `GET /accounts`, `POST /accounts` | staff | A `role` is `household` or `supplier`, or from an admin, `staff` or `admin` |
| `PUT /accounts/:id/password`, `DELETE /accounts/:id` | staff | Resets the `password` of, or closes, an account of a lower rank |
| `GET /homes` | signed in | A household sees its own, and a supplier just the addresses |
| `POST /homes`, `PUT /homes/:id` | staff | Adds or corrects a home |
| `PUT /seasons/:season/policy` | staff | Sets the whole policy |
| `POST /temperatures` | staff | Adds or corrects readings, about 1,400 at a time |
| `GET /seasons/:season/policy`, `…/temperatures` | signed in | What allowances are worked out from |
| `POST /deliveries` | suppliers | Returns the invoice and its `shares` |
| `GET /seasons/:season/invoices` | signed in | One's own, or all for staff. Pass a page's `next` as `?from=` |
| `POST /invoices/:id/cancel` | staff | Takes a `reason`. The supplier can then report it again, corrected |
| `GET /seasons/:season/homes/:id/support` | its household, staff | The allowance, what's paid and remaining, and refill dates |
| `GET /seasons/:season/homes/:id/heat` | its household, staff | Each day's useful heat, by fuel |
| `GET /seasons/:season/hardship-fund` | staff | Its budget, what it has paid, and what remains |
| `GET /seasons/:season/repairs` | staff | Homes `to_check`, worst first, and those `not_assessed` for lack of data |

A `quantity` is litres of `oil`, full cords of `wood` or kWh of `electricity`. An electricity bill
also needs a `period_start`, and covers the days from then through its `date`.

A new delivery gets 201, and the same report again gets 200 and the same invoice. A failure looks
like `{"error": "no_policy", "message": "…"}`. A delivery gets 409 `already_recorded` if it's on
record with other details. Unless it's an emergency in dangerous or still unknown cold, it also gets
409 for `no_policy` or `invoice_number_used`. An invoice's `urgency` is `routine`, or for an
emergency, `awaiting_weather`, `dangerous_cold` or `safe_weather`. Cold is dangerous if the day's low
is at or below `dangerous_cold_c`.

A policy may also set these. The defaults are rough, so check them against local houses and fuels.

| Field | Default | Meaning |
|-|-|-|
| `base_temperature_c` | 18 | Degree days are counted below this |
| `kwh_per_m2_degree_day` | 0.035 | The heat expected of a house in good repair |
| `repair_threshold_percent` | 130 | A home that uses more of the expected heat than this is listed |
| `oil`, `wood`, `electricity` | 10.7 at 80%, 5,500 at 60%, 1 at 100% | Each is `{"kwh_per_unit": …, "efficiency_percent": …}` |

## What's proved, and what isn't

**Proved,** for every calculation that finishes:

- Under one policy and floor area, a winter never gets a lower allowance than one with fewer degree
  days, or one that's as warm or warmer on every day. No allowance is below the base amount.
- Every invoice's three shares add up to its amount, and none is negative.
- Charging a new emergency succeeds, and bills the household nothing, unless the stored reading and
  policy show that its day was safe. The fund pays nothing for a routine delivery. The checks that
  come before charging (sign-in, a well-formed report, a repeat) are only tested.
- The allowance's share of a new invoice is the whole amount or all that's left, whichever is less.
  Adding up what's left is only tested.
- A delivery's daily shares of heat add up to the heat that was spread, and none is negative.
  Converting the fuel, choosing the days and weighting them by cold are only tested.

**Checked on every change, as the service runs:** only staff change the office's records or cancel
an invoice; only its supplier reports a delivery; a report is never altered or removed; no delivery
has two payable invoices; and no household is left paying for an emergency whose day isn't known to
have been safe.

**Only tested:** who can see what, on every route; that deliveries survive crashes, retries and
races; refill dates; the repair list; and the fund's totals. test/run.stet runs the built server
with 1,000 homes. Tried by hand with 3,000 homes and 185,000 invoices, it used about 180 MB and
listed repairs in under a second. Staff open every account, so there are no storage quotas.

# Reviews

## 2027-01-08, of 32541a7 (top prices)

**No bug found.** Some gaps that could hurt a user are listed below, for the owner to decide.

### What was tried

All of it was against the built server.

- **Money:** 100 random runs of 200 steps, against a separate model of NOTES.md's rules. They mixed
  reports at and a cent over the price, repeats, emergencies, limits, readings, sizes, cancellations,
  settlements and crashes, across June 30. Every refusal, share, balance, doubt and fund total
  agreed, and each fuel's daily heat added up to what was delivered and measured.
- **Edges:** the smallest, largest and malformed limits, misspelled fields, a corrected report under
  its refused `idempotency-key`, odd Unicode in numbers and names, and the seasons 2000 and 2999.
- **Callers:** a stranger, another household, a supplier and lower-ranking staff were all refused.
  24 callers racing right and overpriced copies of 100 reports left exactly the 100 right invoices.
- **Storage:** four kills during writes lost none of 4,279 accepted reports. A second server on the
  same data, and a journal cut in half, are refused. Data reached through a link opens.
- **Size:** 3,000 homes, eight seasons and 720,000 invoices took 450 MB. Repairs took 3 s, doubts
  5 s, a settlement 1 s and a restart 5 s. With 15,000 emergencies in a season, a reading took 0.2 s.

### For the owner to decide

Each of these follows NOTES.md. Unless it says otherwise, the home is 100 m² with a $2,000 allowance,
oil is limited to $1.859 a litre, and the weather is the normal means in README.md.

1. **An emergency gets past the top price on any day without a reading,** which will usually include
   today. 500 L for $9,295 got 201, even when dated July 15. It took the whole allowance, so the
   household was billed all of its next $900 delivery, *even when the day proved dangerous*. When it
   proved safe, the household owed $8,195. NOTES.md's open question covers only the safe day. The
   supplier's correction gets 409 `already_recorded`. Cancelling puts the money right, but unless the
   day is known to have been safe, the same report is then accepted again.
2. **A home that ran dry is warned late, even if it has no levels.** After 200 L on 2026-10-01 and
   200 L on 2027-01-05, `likely_date` is March 17. A sound house burns that by January 17, which is
   the date given without the October load. It's much the same when a home's wood runs out and its oil
   has to heat the whole house. README.md says that dates can err late in two cases, and these aren't
   among them. Its two happen as described: no date for 20 days of oil, and February 7 in place of
   January 16 for a drafty house.
3. **One supplier can block everyone's emergencies.** At a memory limit of 112 MB, 142,000 reports took
   34 s. Another business's emergency then got 507, and so did a reading.
4. **The ticket's slip still goes unnoticed for electricity.** 10 kWh for $9,295 billed the household
   $7,295, and wasn't doubtful.
5. **A delivery can be paid twice.** The same $900 load as `a` and as `a.` was, and neither was
   doubtful. So was an emergency that was resent with a corrected date, though that one was listed.
6. **A real emergency can get 409.** In −40 °C, one with the number and date of that home's routine
   delivery got `already_recorded`.
7. **Two typing slips outlast their correction.** A base of $20,000, put straight back to $2,000, moved
   a waiting emergency's $1,000 from the fund to the allowance. A low of −35, corrected to −3.5, left
   the fund paying $1,000 for a safe day. Neither is listed for staff.
8. **Stocking up looks like heat loss.** 6 cords on September 1 and 1 more on December 1, with no
   levels, listed the house for repairs at 358%, and showed its wood as overdue since December 8.
9. **Some of a home's affairs are visible to others.** A second supplier's `shares` showed that $1,100
   was left of the allowance, and a new household's account saw the home's earlier invoice.

## 2027-01-08, of 0816648 (repairs, refills, accounts and upgrades)

**Two bugs found,** the second of them small. Unless a case says otherwise, the home is 100 m², the
policy has its defaults, and each day's reading is its month's normal mean in README.md.

### Bugs

1. **An untouched woodpile puts a sound oil house on the repair list.**
   - **Input:** report 300 L of oil on 2026-10-01, 750 L on 2026-11-25 and 500 L on 2027-01-01. The
     home used 106% of its expected heat between the first and last, and is assessed and not listed.
     Now `PUT /homes/:id/levels/wood/2026-10-01` with a `quantity` of 4, its only level.
   - **Right answer:** still not listed. Rule 12 says that what's on hand at the latest level never
     counts against a house until another level shows that it was burned, and README.md says so too.
   - **What it did:** `GET /seasons/2026/repairs` lists the home at 143%, on 37 days. With a
     `quantity` of 0 it isn't listed, so the wood on hand decides it. Deleting the level clears the
     home, and so does a second level of 4 on 2027-01-01. A delivery of 4 cords lists it likewise.
   - **How often:** of 40 simulated sound oil homes with irregular deliveries, none was listed. A wood
     level of 0 listed none, and one of 4 cords listed 10. Homes that were filled only when nearly
     empty, or had an oil level at each delivery, weren't affected.
   - The answer does fit NOTES.md's line on which of an estimate's days count, so that line and
     rule 12 disagree. I took the rule that must always hold to come first.
2. **An ordinary restart warns that the admin doesn't work.**
   - **Input:** start the server as README.md says, stop it, and start it with the same settings.
   - **Right answer:** no warning about the admin, who can still log in and add other admins. The
     build of d375bb9 gives none, so this isn't just the server library's way.
   - **What it did:** each restart logs "WARNING: no working admin has the admin's name. … To add an
     admin, give a new name". The same words are the warning when a replacement admin really wasn't
     added, because a clerk has that name, so an operator can't tell the two apart.

### What was tried

All of it was against the built server, and went right except as listed here.

- **Known answers:** 640 simulated oil homes over two and a half winters, sound and drafty, with and
  without levels and power bills. With no wood, all 320 drafty ones were listed and no sound one was.
  With oil alone and a level at each delivery, every refill date was right to the day.
- **Extremes:** 400 random histories of the smallest and largest policies, homes, deliveries and
  levels, each reported in two orders. None panicked, and heat, levels and refill dates agreed.
- **Upgrades:** data from five earlier builds, back to the first, after a stop and after a kill. It
  kept its invoices, balances and sessions, and repeats and overlaps were still caught. An older build
  refuses data that it would lose.
- **Failed writes:** a limit on file size stood in for a full disk. Reports got 507 and weren't saved,
  none of 12,731 accepted ones was lost, and writes resumed by themselves once there was room.
- **Callers:** admins' ranks, a password change, odd names, reused idempotency keys, four time zones,
  closing an account as it reports, cancellations racing settlements, and paging through a crash.
- **Load:** with 3,000 homes and eight callers listing repairs at once, nothing failed, and no
  emergency took over 0.2 s.

### For the owner to decide

These follow NOTES.md or README.md, and are in addition to the nine above.

1. **A home that buys over a year's wood is never warned.** 7 cords on 2025-09-01 get a date of
   2026-05-15. 8 cords are gone by 2026-10-20, but on 2027-01-08 still have no `likely_date` and aren't
   overdue. The same goes for 8 cords from 2020.
2. **One wrong `level_before` hides an empty tank.** A home with 40 L on January 5 was overdue. Another
   business's $0 report on January 6, with a level of 4,000, moved its date to December 2, and wasn't
   doubtful. Typing 3,300 for 330 took another home's date away, until the right level was entered.
3. **Steady electricity use makes a measured home's date late.** With 400 kWh a month and a level at
   each delivery, sound homes' dates in midwinter were up to 7 days late. README.md doesn't name this.
4. **A home that's entered twice gets two allowances.** "9 Lake Road" was accepted twice, and each
   copy paid $2,000. Nothing was doubtful, and neither copy can be removed.
5. **One clerk can spend the fund in a supplier's name.** A clerk reset a supplier's password, signed
   in as them and reported a $5,000 emergency, which the fund paid. The invoice names only the supplier.

# Reviews

## 2027-01-08, of 32541a7 (top prices)

**No bug found.** Some gaps that could hurt a user are listed below, for the owner to decide.

### What was tried

All of it was against the built server.

- **Money:** 100 random runs of 200 steps, against a separate model of NOTES.md's rules. They mixed
  reports at and a cent over the price, repeats, emergencies, limits, readings, sizes, cancellations,
  settlements and crashes, across June 30. Every refusal, share, balance, doubt and fund total
  agreed, and each fuel's daily heat added up to what was delivered and measured.
- **Edges:** the smallest, largest and malformed limits, misspelled fields, a corrected report under
  its refused `idempotency-key`, odd Unicode in numbers and names, and the seasons 2000 and 2999.
- **Callers:** a stranger, another household, a supplier and lower-ranking staff were all refused.
  24 callers racing right and overpriced copies of 100 reports left exactly the 100 right invoices.
- **Storage:** four kills during writes lost none of 4,279 accepted reports. A second server on the
  same data, and a journal cut in half, are refused. Data reached through a link opens.
- **Size:** 3,000 homes, eight seasons and 720,000 invoices took 450 MB. Repairs took 3 s, doubts
  5 s, a settlement 1 s and a restart 5 s. With 15,000 emergencies in a season, a reading took 0.2 s.

### For the owner to decide

Each of these follows NOTES.md. Unless it says otherwise, the home is 100 m² with a $2,000 allowance,
oil is limited to $1.859 a litre, and the weather is the normal means in README.md.

1. **An emergency gets past the top price on any day without a reading,** which will usually include
   today. 500 L for $9,295 got 201, even when dated July 15. It took the whole allowance, so the
   household was billed all of its next $900 delivery, *even when the day proved dangerous*. When it
   proved safe, the household owed $8,195. NOTES.md's open question covers only the safe day. The
   supplier's correction gets 409 `already_recorded`. Cancelling puts the money right, but unless the
   day is known to have been safe, the same report is then accepted again.
2. **A home that ran dry is warned late, even if it has no levels.** After 200 L on 2026-10-01 and
   200 L on 2027-01-05, `likely_date` is March 17. A sound house burns that by January 17, which is
   the date given without the October load. It's much the same when a home's wood runs out and its oil
   has to heat the whole house. README.md says that dates can err late in two cases, and these aren't
   among them. Its two happen as described: no date for 20 days of oil, and February 7 in place of
   January 16 for a drafty house.
3. **One supplier can block everyone's emergencies.** At a memory limit of 112 MB, 142,000 reports took
   34 s. Another business's emergency then got 507, and so did a reading.
4. **The ticket's slip still goes unnoticed for electricity.** 10 kWh for $9,295 billed the household
   $7,295, and wasn't doubtful.
5. **A delivery can be paid twice.** The same $900 load as `a` and as `a.` was, and neither was
   doubtful. So was an emergency that was resent with a corrected date, though that one was listed.
6. **A real emergency can get 409.** In −40 °C, one with the number and date of that home's routine
   delivery got `already_recorded`.
7. **Two typing slips outlast their correction.** A base of $20,000, put straight back to $2,000, moved
   a waiting emergency's $1,000 from the fund to the allowance. A low of −35, corrected to −3.5, left
   the fund paying $1,000 for a safe day. Neither is listed for staff.
8. **Stocking up looks like heat loss.** 6 cords on September 1 and 1 more on December 1, with no
   levels, listed the house for repairs at 358%, and showed its wood as overdue since December 8.
9. **Some of a home's affairs are visible to others.** A second supplier's `shares` showed that $1,100
   was left of the allowance, and a new household's account saw the home's earlier invoice.

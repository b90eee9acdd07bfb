import server/scenarios { wait }
import /src/scenes { log_in, record_day, set_up, shares, with_server }

with scenarios

test "a reading is listed under its season, and can be corrected" {
  with_server(() => {
    office = log_in("admin")
    record_day(office, "2026-06-30", 15)
    record_day(office, "2027-01-05", -3)
    record_day(office, "2027-01-05", -33)
    expect office.get("/seasons/2026/temperatures").json_at("days")
      == `[{"date":"2027-01-05","mean_c":-33.0,"low_c":-33.0}]`
  })
}

test "a day's mean sets the allowance, and its low says whether it was dangerous" {
  with_server(() => {
    town = set_up()
    day = `{"days":[{"date":"2027-01-05","mean_c":-22.0,"low_c":-31.0}]}`
    expect town.office.post("/temperatures", day).status() == 204
    expect town.office.get("/seasons/2026/temperatures").body == day
    expect shares(town.report(town.emergency("1", 4_500))) == "4010.00 490.00 0.00"
  })
}

test "one bad day refuses the whole batch" {
  with_server(() => {
    office = log_in("admin")
    bad_days = [
      `{"date":"2027-01-05","mean_c":-3,"low_c":-4}`,
      `{"date":"2027-01-06","mean_c":-30,"low_c":-20}`,
      `{"date":"2027-01-06","mean_c":-300,"low_c":-300}`,
      `{"date":"9999-12-31","mean_c":-3,"low_c":-4}`,
      `{"date":"0027-01-06","mean_c":-3,"low_c":-4}`,
    ]
    for bad in bad_days {
      batch = `{"days":[{"date":"2027-01-05","mean_c":-20,"low_c":-25},BAD]}`.replace("BAD", bad)
      expect office.post("/temperatures", batch).status() == 400
    }

    expect office.get("/seasons/2026/temperatures").int_at("days.size") == 0
  })
}

test "tomorrow begins at the community's midnight" {
  with_server(() => {
    office = log_in("admin")
    march_2 = `{"days":[{"date":"2027-03-02","mean_c":-20,"low_c":-25}]}`
    wait(20h)  // It's 05:00 on March 2 in UTC, and 23:00 the day before in Regina.
    expect office.post("/temperatures", march_2).status() == 400
    wait(1h)
    expect office.post("/temperatures", march_2).status() == 204
  })
}

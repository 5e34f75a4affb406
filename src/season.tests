import ./helpers { season_from }

fn name_on(starts: [Str], date: Str) -> Text? {
  day = time.Date.parse(date) else panic("that's a date")
  starts[try find_running(starts.map(start => season_from(start)), day)]
}

test "a season runs from its own start to the day before the next one's" {
  (date, name) = each(
    ("2027-04-30", "11-01"),
    ("2027-05-01", "05-01"),
    ("2027-10-31", "05-01"),
    ("2027-11-01", "11-01"),
    ("2028-01-01", "11-01"),
  )

  expect name_on(["11-01", "05-01"], date) == name and name_on(["05-01", "11-01"], date) == name
  expect name_on(["05-01"], date) == "05-01" and name_on([], date) is none
}

test "a leap day is in the season of the day before" {
  expect name_on(["03-01", "02-28"], "2028-02-29") == "02-28"
  expect name_on(["03-01", "02-28"], "2028-03-01") == "03-01"
}

type DayOfCentury = Int where 0 <= it <= 36_525

test "the running season is the first whose start is met by walking back" (
  first: Start,
  others: List<Start>,
  day: DayOfCentury,
) {
  starts = (others + [first]).map(start => "{start}")
  today = time.Date { year: 2050, month: 1, day: 1 }.plus_days(day) else panic("that's a date")
  var date = today
  while not starts.has("{date}"[5..]) { date = date.plus_days(-1) else panic("that's a date") }
  seasons = starts.map(start => season_from(start))
  expect find_running(seasons, today) is some(at) and starts[at] == "{date}"[5..]
}

test "every half hour of the day reads back" {
  hours = HoursAndMinutes { minutes: each(0..=48) * 30 }
  expect HoursAndMinutes.read("{hours}") == hours
}

test "other times are refused" {
  expect HoursAndMinutes.read(each("", "8", ":30", "8:15", "8:0", "-1:00", "+8:00", "008:00"))
    is none
}

test "a time that's past a day is read, but doesn't fit a type that has a limit" {
  hours =
    HoursAndMinutes.read(each("24:30", "99:00", "100:00", "240:00")) else panic("that's a time")
  expect Length.of(hours) is none and TimeOfDay.of(hours) is none
}

test "a window includes both its ends, and only half hours" {
  window = Window.read("8:00-09:00") else panic("that's a window")
  expect List.filled_by(day, minutes => minutes).filter(minutes => window.has(minutes))
    == [480, 510, 540]
  expect Window.read("8:00") == Window.read("8:00-8:00")
  expect Window.read(each("9:00-8:00", "8:00-", "-8:00", "8:00-9:00-10:00")) is none
}

test "a moment has its date and time, before 1970 too" {
  date = Date.read(each("0000-01-01", "1969-12-31", "2027-01-11")) else panic("that's a date")
  expect date_of(midnight(date) + 1425) == date and time_of(midnight(date) + 1425) == "23:45"
}

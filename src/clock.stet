// Times as the line's own clock shows them. There are no time zones, and every day has 24 hours.
// A moment is an Int, which counts minutes from the start of 1970.
import time { Date }

pub const half_hour = 30
pub const day = 24 * 60

// Each time in the files has one of the next six types, which says what it means and gives it one
// of two limits. A `where` can't name its message, so the types that share one are kept together.

// A time of day is before 24:00.
fn is_time_of_day(minutes: Int) -> Bool { minutes < day }

pub type TimeOfDay = HoursAndMinutes where is_time_of_day(it.minutes), "must be no later than 23:30"

pub type TimeOfDayWindow = Window
  where is_time_of_day(it.last.minutes), "must be no later than 23:30"

pub type TimeOfDayWithSeconds = WithSeconds
  where is_time_of_day(it.minutes), "must be no later than 23:30"

// A length of time may be all of 24:00, and so may the time at which the line closes.
fn is_up_to_a_day(minutes: Int) -> Bool { minutes <= day }

pub type Length = HoursAndMinutes where is_up_to_a_day(it.minutes), "must be at most 24:00"
pub type LengthWindow = Window where is_up_to_a_day(it.last.minutes), "must be at most 24:00"
pub type ClosingTime = HoursAndMinutes where is_up_to_a_day(it.minutes), "must be at most 24:00"

// A whole number of half hours, written as in 8:30. This, WithSeconds and Window are only ways to
// write a time. They have no limit, so that a time that's too large isn't called misspelled.
pub data HoursAndMinutes { minutes: Int } where 0 <= minutes and minutes % half_hour == 0

pub HoursAndMinutes is Shown {
  fn text(self) -> Text { hours_and_minutes(@minutes) }
}

pub HoursAndMinutes is FromText {
  misfit = "must be on the hour or the half hour, such as 8:00 or 17:30"

  fn read(text: Str) -> HoursAndMinutes? {
    (hour_digits, some(minute_digits)) = text.cut(':') else return none
    if minute_digits != "00" and minute_digits != "30" { return none }
    if hour_digits.is_empty() or not hour_digits.bytes.all(byte => byte.is_digit()) { return none }
    if hour_digits.size > 2 and hour_digits.starts_with("0") { return none }

    // Three digits are already past every limit, so any more are dropped, and can't overflow.
    hours = try hour_digits.first_bytes(3).to_int()
    HoursAndMinutes { minutes: hours * 60 + if minute_digits == "30" { 30 } else { 0 } }
  }
}

// The same, but it may end in zero seconds, as a forecast's 08:30:00 does.
pub data WithSeconds { minutes: Int } where 0 <= minutes and minutes % half_hour == 0

pub WithSeconds is Shown {
  fn text(self) -> Text { hours_and_minutes(@minutes) }
}

pub WithSeconds is FromText {
  misfit = "must be on the hour or the half hour, such as 8:00, 17:30 or 17:30:00"

  fn read(text: Str) -> WithSeconds? {
    time = try (HoursAndMinutes.read(text) else HoursAndMinutes.read(text.trim_suffix(":00")))
    WithSeconds { minutes: time.minutes }
  }
}

// Every half hour from one time to another, including both: 8:00-11:30, or just 8:00.
pub data Window { first: HoursAndMinutes, last: HoursAndMinutes }
  where first.minutes <= last.minutes

pub Window is Shown {
  fn text(self) -> Text { "{@first}-{@last}" }
}

pub Window is FromText {
  misfit =
    "must be a time or a rising range, on the hour or the half hour, such as 8:00 or 8:00-11:30"

  fn read(text: Str) -> Window? {
    (before, after) = text.cut('-')
    first = try HoursAndMinutes.read(before)
    last = try HoursAndMinutes.read(after else before)
    if first.minutes > last.minutes { none } else { Window { first, last } }
  }
}

pub fn Window.has(self, minutes: Int) -> Bool {
  @first.minutes <= minutes <= @last.minutes and minutes % half_hour == 0
}

pub fn midnight(date: Date) -> Int { date.day_number() * day }

// Returns the midnight that begins a moment's date.
pub fn midnight_before(moment: Int) -> Int { moment - moment.floor_mod(day) }

// Returns the midnight that begins the Monday of a moment's week. 1970-01-05 was a Monday.
pub fn week_of(moment: Int) -> Int { moment - (moment - 4 * day).floor_mod(7 * day) }

pub fn date_of(moment: Int) -> Date { Date.from_day_number(moment.floor_div(day)) }

pub fn time_of(moment: Int) -> Text { hours_and_minutes(moment.floor_mod(day)) }

fn hours_and_minutes(minutes: Int) -> Text {
  "{(minutes / 60).zero_pad(2)}:{(minutes % 60).zero_pad(2)}"
}

// Reads the forecast, which is CSV with a row for each half hour that the line is open.
import csv
import time { Date }
import ./clock { Hours }
import ./policy { Policy }
import ./queue { Calls, Seconds, Traffic }

pub data HalfHour { start: Int, traffic: Traffic }

data Row {
  date: Date,
  time: TimeOfDay,
  calls: Calls,
  handle_seconds: Seconds?,
  patience_seconds: Seconds?,
}

Row is csv.Csv

type TimeOfDay = Hours where it.minutes < clock.day, "must be before 24:00"

const row_options = csv.RecordOptions {
  allow_missing: ["handle_seconds", "patience_seconds"],
  trim_cells: true,
}

pub type Mistake = unknown_column(Text) | empty | repeated(Int) | missing(Int)

pub Mistake is Shown {
  fn text(self) -> Text {
    match self {
      :unknown_column(name) =>
        "the column \"{name}\" isn't one of {csv.column_names<Row>().join(", ")}"
      :empty => "there are no half hours"
      :repeated(start) => "{clock.date_of(start)} {clock.time_of(start)} is listed twice"
      :missing(start) =>
        "{clock.date_of(start)} {clock.time_of(start)} is missing (write 0 if it has no calls)"
    }
  }
}

// Returns the half hours in order of time. The policy gives the averages that a row leaves out.
pub fn parse(text: Str, policy: Policy) -> List<HalfHour> {
  var reader = csv.named_reader(text, ',')
  reader.rename_columns(name => name.trim().lower_ascii())

  // A misspelled column would silently get the policy's average.
  for name in reader.names {
    if not csv.column_names<Row>().has(name) { fail Mistake.unknown_column(name) }
  }

  var half_hours = List<HalfHour>()
  while reader.next() {
    half_hours.push(reader.decode<Row>(row_options).half_hour(policy))
  }

  half_hours.sort_by_int(half_hour => half_hour.start)
  check_sequence(half_hours)
  half_hours
}

fn Row.half_hour(self, policy: Policy) -> HalfHour {
  HalfHour {
    start: clock.midnight(@date) + @time.minutes,
    traffic: Traffic {
      calls: @calls,
      handle_seconds: @handle_seconds else policy.handle_seconds,
      patience_seconds: @patience_seconds else policy.patience_seconds,
    },
  }
}

// A gap inside a day is more likely a lost row than a closed line, and it would go unstaffed.
fn check_sequence(half_hours: [HalfHour]) {
  if half_hours.is_empty() { fail Mistake.empty }
  for i in 1..half_hours.size {
    previous = half_hours[i - 1].start
    start = half_hours[i].start
    if start == previous { fail Mistake.repeated(start) }
    if start != previous + clock.half_hour and clock.date_of(start) == clock.date_of(previous) {
      fail Mistake.missing(previous + clock.half_hour)
    }
  }
}

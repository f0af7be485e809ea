// Reads the forecast, which is CSV with a row for each half hour that the line is open.
import csv
import time { Date }
import ./clock { TimeOfDayWithSeconds }
import ./policy { Opening, Policy, holds, is_open }
import ./queue { Calls, Seconds, Traffic }

pub data HalfHour { start: Int, traffic: Traffic }

data Row {
  date: Date,
  time: TimeOfDayWithSeconds,
  calls: Calls,
  handle_seconds: Average?,
  patience_seconds: Average?,
}
  where calls == 0.0 or handle_seconds != 0.0, "handle_seconds: must be from 1 to 86400",
    calls == 0.0 or patience_seconds != 0.0, "patience_seconds: must be from 1 to 86400"

Row is csv.Csv

// An export gives 0 as the average of no calls.
type Average = F64 where it == 0.0 or Seconds.of(it) is not none, "must be from 1 to 86400"

const row_options = csv.RecordOptions {
  allow_missing: ["handle_seconds", "patience_seconds"],
  trim_cells: true,
}

pub type Mistake = unknown_column(Text) | empty | repeated(Int) | missing(Int) | closed(Int)

pub Mistake is Shown {
  fn text(self) -> Text {
    match self {
      :unknown_column(name) =>
        "the column \"{name}\" isn't one of {csv.column_names<Row>().join(", ")}"
      :empty => "there are no half hours"
      :repeated(start) => "{clock.date_of(start)} {clock.time_of(start)} is listed twice"
      :missing(start) =>
        "{clock.date_of(start)} {clock.time_of(start)} is missing (write 0 if it has no calls)"
      :closed(start) =>
        "{clock.date_of(start)} {clock.time_of(start)} has calls, but the line is closed"
    }
  }
}

// Each is later than all those before it, so no two have the same start.
pub spec fn is_in_order(half_hours: [HalfHour]) -> Bool {
  every j in 0..half_hours.size {
    every i in 0..j { half_hours[i].start < half_hours[j].start }
  }
}

// A cell of 0 counts as a blank one.
spec fn is_average(seconds: Seconds, cell: Average?, usual: Seconds) -> Bool {
  if cell is some(given) and given != 0.0 {
    identical(seconds, given)
  } else {
    identical(seconds, usual)
  }
}

// The half hour has the row's time, calls and averages, or the policy's where the row has none.
spec fn is_from_row(half_hour: HalfHour, row: Row, policy: Policy) -> Bool {
  traffic = half_hour.traffic
  half_hour.start == row.date.day_number() * 1440 + row.time.minutes
    and identical(traffic.calls, row.calls)
    and is_average(traffic.handle_seconds, row.handle_seconds, policy.handle_seconds)
    and is_average(traffic.patience_seconds, row.patience_seconds, policy.patience_seconds)
}

// The records that have anything but white space in any cell.
spec fn filled(records: [List<List<u8>>]) -> List<List<List<u8>>> {
  records.filter(cells => any cell in cells {
    any n in utf8_chars(cell) { not is_blank_char(n) }
  })
}

// The cells of each filled record below the header, by the csv library's definition.
spec fn filled_records(text: Str) -> List<List<List<u8>>> {
  records = csv.table_of(csv.without_bom(text, true), ',')
  filled(records[min(1, records.size)..])
}

// The midnights that begin the first half hour's date, and end the last one's.
spec fn first_midnight(half_hours: [HalfHour]) -> Int {
  if half_hours.first() is some(first) { first.start.floor_div(1440) * 1440 } else { 0 }
}

spec fn last_midnight(half_hours: [HalfHour]) -> Int {
  if half_hours.last() is some(last) { (last.start.floor_div(1440) + 1) * 1440 } else { 0 }
}

// A half hour begins at `start`, and it's open but has no row, or it's closed but has calls.
spec fn is_mistake(half_hours: [HalfHour], open: [Opening], start: Int) -> Bool {
  start % 30 == 0
    and if holds(open, start) {
      every half_hour in half_hours { half_hour.start != start }
    } else {
      any half_hour in half_hours { half_hour.start == start and half_hour.traffic.calls > 0.0 }
    }
}

spec fn is_right_until(end: Int, half_hours: [HalfHour], open: [Opening]) -> Bool {
  every start in first_midnight(half_hours)..end { not is_mistake(half_hours, open, start) }
}

spec fn is_first_mistake(half_hours: [HalfHour], open: [Opening], start: Int) -> Bool {
  first_midnight(half_hours) <= start < last_midnight(half_hours)
    and is_mistake(half_hours, open, start)
    and is_right_until(start, half_hours, open)
}

// Returns the half hours in order of time. The policy gives the averages that a row leaves out.
pub fn parse(text: Str, policy: Policy) -> List<HalfHour> {
  claim if succeeds {
    result.size == filled_records(text).size and result.size > 0 and is_in_order(result)
  }

  // No row was lost, as far as the policy can show.
  claim if succeeds {
    if policy.open is some(open) {
      is_right_until(last_midnight(result), result, open)
    } else {
      is_unbroken(result)
    }
  }

  // Each row becomes exactly one half hour, and there are no others.
  claim if succeeds {
    read_rows(text) returns rows
      and every row in rows {
        result.count(half_hour => is_from_row(half_hour, row, policy)) == 1
      }
      and every half_hour in result {
        any row in rows { is_from_row(half_hour, row, policy) }
      }
  }

  var half_hours = read_rows(text).map(row => row.half_hour(policy))
  half_hours.sort_by_int(half_hour => half_hour.start)
  if half_hours.is_empty() { fail Mistake.empty }
  if policy.open is some(open) {
    check_opening(half_hours, open)
  } else {
    check_sequence(half_hours)
  }

  half_hours
}

fn read_rows(text: Str) -> List<Row> {
  // The filled records are decoded in turn, and every one is kept.
  claim before decode_row(_, cells, _) {
    filled_records(text).get(decode_row.calls.size) is some(record)
      and csv.has_same_cells([cells], [record])
  }

  claim if succeeds {
    result.size == filled_records(text).size
      and result.size == decode_row.calls.size
      and every i, row in result { identical(decode_row.calls[i].result, row) }
  }

  names = column_names(text)
  var reader = csv.reader(text, ','), rows = List<Row>()
  _ = reader.next()  // This is the header.
  while reader.next() {
    invariant not reader.is_exact() and reader.separator_byte() == ','
    invariant filled(csv.table_of(reader.remaining(), ',')) == filled_records(text)[rows.size..]
    invariant rows.size == decode_row.calls.size and rows.size <= filled_records(text).size

    if reader.row.all(cell => cell.is_blank()) { continue }
    rows.push(decode_row(names, reader.row, reader.line))
  }

  rows
}

fn column_names(text: Str) -> List<Text> {
  var reader = csv.named_reader(text, ',')
  reader.rename_columns(name => name.trim().lower_ascii())

  // A misspelled column would silently get the policy's average.
  for name in reader.names {
    if not csv.column_names<Row>().has(name) { fail Mistake.unknown_column(name) }
  }

  reader.names
}

// Only a named reader can decode by column, and it can't go on past a row of the wrong length, even
// a blank one. So each row gets a reader of its own.
fn decode_row(names: [Text], cells: [Text], line: Size) -> Row {
  claim before csv.Reader.decode<Row>(reader, _) { reader.row == cells }
  claim if succeeds {
    any csv.Reader.decode<Row>(_, _) returned row { identical(row, result) }
  }

  if cells.size != names.size { fail csv.ParseError { line, kind: :wrong_cell_count } }
  var text = ""
  csv.add_exact_row(edit text, names, ',')
  csv.add_exact_row(edit text, cells, ',')

  var reader = csv.named_reader(text, ',')
  if not reader.next() or reader.row != cells { panic("a row reads back as it was written") }
  reader.decode<Row>(row_options) catch e { fail csv.RecordError { ..e, line } }
}

fn Row.half_hour(self, policy: Policy) -> HalfHour {
  HalfHour {
    start: clock.midnight(@date) + @time.minutes,
    traffic: Traffic {
      calls: @calls,
      handle_seconds: average(@handle_seconds, policy.handle_seconds),
      patience_seconds: average(@patience_seconds, policy.patience_seconds),
    },
  }
}

fn average(cell: Average?, usual: Seconds) -> Seconds {
  if cell is some(seconds) and seconds != 0.0 { seconds } else { usual }
}

// Fails at the earliest half hour that's repeated, open with no row, or closed with calls.
fn check_opening(half_hours: [HalfHour], open: [Opening]) {
  proved require half_hours.size > 0
  proved require every j, half_hour in half_hours {
    half_hour.start % 30 == 0 and every i in 0..j { half_hours[i].start <= half_hour.start }
  }

  claim succeeds
    == (is_in_order(half_hours) and is_right_until(last_midnight(half_hours), half_hours, open))

  claim if fails Mistake.missing(start) {
    holds(open, start) and is_first_mistake(half_hours, open, start)
  }

  claim if fails Mistake.closed(start) {
    not holds(open, start) and is_first_mistake(half_hours, open, start)
  }

  var unchecked = clock.midnight_before(half_hours[0].start)
  for done, half_hour in half_hours {
    invariant unchecked
      == if done == 0 { first_midnight(half_hours) } else { half_hours[done - 1].start + 30 }
    invariant is_right_until(unchecked, half_hours, open)
      or (half_hours.get(done) is some(repeat) and repeat.start < unchecked)

    start = half_hour.start
    if start < unchecked { fail Mistake.repeated(start) }
    check_gap(unchecked, start, open)
    if half_hour.traffic.calls > 0.0 and not is_open(open, start) { fail Mistake.closed(start) }
    unchecked = start + clock.half_hour
  }

  last = half_hours[half_hours.size - 1]
  check_gap(unchecked, clock.midnight_before(last.start) + clock.day, open)
}

// There are no rows from one moment up to the other, so the line has to be closed.
fn check_gap(from: Int, until: Int, open: [Opening]) {
  proved require from % 30 == 0

  claim if succeeds {
    is_closed_between(from, until, open)
  } else {
    fails Mistake.missing(start)
      and from <= start < until
      and start % 30 == 0
      and holds(open, start)
      and is_closed_between(from, start, open)
  }

  for start in from..until by clock.half_hour {
    if is_open(open, start) { fail Mistake.missing(start) }
  }
}

spec fn is_closed_between(from: Int, until: Int, open: [Opening]) -> Bool {
  every start in from..until { start % 30 != 0 or not holds(open, start) }
}

// Each half hour comes right after the one before, or on another day.
spec fn is_unbroken(half_hours: [HalfHour]) -> Bool {
  every i in 1..half_hours.size {
    half_hours[i].start == half_hours[i - 1].start + 30
      or half_hours[i].start.floor_div(1440) != half_hours[i - 1].start.floor_div(1440)
  }
}

// Without opening hours, a gap inside a day is more likely a lost row than a closed line, and it
// would go unstaffed.
fn check_sequence(half_hours: [HalfHour]) {
  claim succeeds == is_unbroken(half_hours)

  for i in 1..half_hours.size {
    previous = half_hours[i - 1].start
    start = half_hours[i].start
    if start == previous { fail Mistake.repeated(start) }
    if start != previous + clock.half_hour and clock.date_of(start) == clock.date_of(previous) {
      fail Mistake.missing(previous + clock.half_hour)
    }
  }
}

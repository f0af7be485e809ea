import random
import ./need { Target }
import ./policy { OpeningHours, Weekday }
import ./samples { half_hours }

fn parsed(text: Str, open: OpeningHours? = none) -> List<HalfHour> {
  target = Target { percent: 80, within_seconds: 20.0 }
  parse(text, Policy { target, handle_seconds: 240.0, patience_seconds: 90.0, shifts: [], open })
}

fn complaint(text: Str, open: OpeningHours? = none) -> Text {
  _ = parsed(text, open) catch e { return "{e}" }
  "accepted"
}

test "rows come out in order, with the policy's averages where they have none" {
  text =
    "\u{feff}Date, Time,Calls,handle_seconds\r\n1970-01-02,9:00, 2.5,\r\n1970-01-01,08:30,0,60\r\n"
  expect parsed(text) == [
    HalfHour {
      start: 510,
      traffic: Traffic { calls: 0.0, handle_seconds: 60.0, patience_seconds: 90.0 },
    },
    HalfHour {
      start: 1980,
      traffic: Traffic { calls: 2.5, handle_seconds: 240.0, patience_seconds: 90.0 },
    },
  ]
  expect parsed(
    "date,time,calls,patience_seconds\n2027-01-11,8:00,1,45"
  )[0].traffic.patience_seconds == 45.0
}

test "a bad cell is refused, with its line and column" {
  (row, column) = each(
    ("2027-02-30,8:00,1,60", "date"),
    ("2027-01-11,8:15,1,60", "time"),
    ("2027-01-11,24:00,1,60", "time"),
    ("2027-01-11,8:00,-1,60", "calls"),
    ("2027-01-11,8:00,100001,60", "calls"),
    ("2027-01-11,8:00,NaN,60", "calls"),
    ("2027-01-11,8:00,,60", "calls"),
    ("2027-01-11,8:00,1,0", "handle_seconds"),
  )

  message = complaint("date,time,calls,handle_seconds\n{row}\n")
  expect message.contains("line 2") and message.contains(column)
}

test "a time may have zero seconds, and an average may be 0 where there are no calls" {
  header = "date,time,calls,handle_seconds,patience_seconds\n"
  expect parsed("{header}2027-01-11,08:00:00,0,0,0\n2027-01-11,8:30:00,22,300,\n")
    == parsed("{header}2027-01-11,08:00,0,,\n2027-01-11,8:30,22,300,\n")
}

test "a half hour that's repeated, or missing from the middle of a day, is refused" {
  first = "date,time,calls\n2027-01-11,8:00,1\n"
  expect complaint("{first}2027-01-11,08:00,2") == "2027-01-11 08:00 is listed twice"
  expect complaint("{first}2027-01-11,9:00,2")
    == "2027-01-11 08:30 is missing (write 0 if it has no calls)"
  expect complaint("{first}2027-01-13,9:00,2") == "accepted"
}

test "with opening hours, a repeat is still refused, and a closed row counts as one of the dates" {
  open: OpeningHours = [Opening { days: [:tue], from: half_hours(16), until: half_hours(17) }]
  first = "date,time,calls\n2027-01-11,3:00,0\n"
  expect complaint(first, open) == "accepted"
  expect complaint("{first}2027-01-11,3:00,0", open) == "2027-01-11 03:00 is listed twice"
  expect complaint("{first}2027-01-12,8:00,1\n2027-01-12,8:00,1", open)
    == "2027-01-12 08:00 is listed twice"
  expect complaint("{first}2027-01-19,8:00,1", open).starts_with("2027-01-12 08:00 is missing")
}

test "opening hours are checked on the first and last dates that there are" {
  open: OpeningHours = [Opening { from: half_hours(0), until: half_hours(1) }]
  expect complaint("date,time,calls\n{each("0000-01-01", "9999-12-31")},0:00,1", open) == "accepted"
  expect complaint("date,time,calls\n9999-12-31,0:00,1\n0000-01-01,0:00,1", open)
    .starts_with("0000-01-02 00:00 is missing")
}

test "a wrong header, or no rows, is refused" {
  expect complaint("date,time,calls,handle\n2027-01-11,8:00,1,60")
    .starts_with(`the column "handle"`)
  expect complaint("date,time\n2027-01-11,8:00").contains("calls")
  expect complaint("date,time,calls, Calls\n2027-01-11,8:00,1,2") != "accepted"
  expect complaint(each("", "date,time,calls\n", "date,time,calls\n,,\n"))
    == "there are no half hours"
  expect complaint(",,\ndate,time,calls\n2027-01-11,8:00,1").starts_with(`the column ""`)
}

test "any other seconds are refused" {
  time = each(
    "8:00:01",
    "8:00:30",
    "8:30:60",
    "8:00:0",
    "8:00:000",
    "8:00:",
    "8:00:00:00",
    "8:15:00",
    "24:00:00",
  )
  message = complaint("date,time,calls\n2027-01-11,{time},1")
  expect message.starts_with("time: ") and message.ends_with("on line 2")
}

test "an average has to be in range, unless both it and the calls are 0" {
  column = each("handle_seconds", "patience_seconds")
  (calls, seconds) = each(("1", "0"), ("0.001", "0.0"), ("0", "0.5"), ("0", "-1"), ("0", "86401"))
  expect complaint("date,time,calls,{column}\n2027-01-11,8:00,{calls},{seconds}")
    == "{column}: must be from 1 to 86400, on line 2"
}

data Cells { calls: Calls, handle: Seconds?, patience: Seconds? }
type Rows = List<Cells> where 1 <= it.size <= 60

fn pick(edit rng: random.Rng, spellings: [Str]) -> Text { spellings[rng.below(spellings.size)] }

fn cell(seconds: Seconds?, calls: Calls, edit rng: random.Rng) -> Text {
  if seconds is some(value) { return "{value}" }
  pick(edit rng, if calls == 0.0 { ["", "0", "0.00", " 0"] } else { ["", " "] })
}

// It needn't have as many cells as the header.
fn blank_row(edit rng: random.Rng) -> Text {
  var cells = List<Text>()
  for _ in 0..1 + rng.below(7) {
    cells.push(pick(edit rng, ["", "", " ", "\t", `""`, "\"\n\""]))
  }

  cells.join(",")
}

test "a row with anything in it is refused on its own line, whatever blank rows are around it" (
  seed: u64,
) {
  var rng = random.new(seed), above = "date,time,calls,handle_seconds\n"
  for _ in 0..rng.below(4) {
    above.add("{blank_row(edit rng)}{pick(edit rng, ["\n", "\r\n"])}")
  }

  for (row, problem) in [
    (",,5,", "date: must be a date"),
    (",,0,", "date: must be a date"),
    (",,,60", "date: must be a date"),
    ("2027-01-11,,,", "time: must be on the hour"),
    ("2027-01-11,8:00,,", "calls: "),
    ("5", "a row has a different number of cells"),
    ("2027-01-11,8:00,5", "a row has a different number of cells"),
    ("2027-01-11,8:00,5,,", "a row has a different number of cells"),
    (",,,,5", "a row has a different number of cells"),
  ] {
    message = complaint("{above}{row}\n{blank_row(edit rng)}")
    expect message.starts_with(problem) and message.ends_with("on line {1 + above.count("\n")}")
  }
}

test "each row becomes its own half hour, however it's spelled and in whatever order" (
  rows: Rows,
  first_slot: u8,
  seed: u64,
) {
  var rng = random.new(seed), order: List<Int> = [0, 1, 2, 3, 4]
  rng.shuffle(edit order)

  var lines = List<Text>(), expected = List<HalfHour>()
  for i, row in rows {
    slot = Int(first_slot) + i
    cells: List<Text> = [
      "1970-01-{(1 + slot / 48).zero_pad(2)}",
      "{(slot % 48 / 2).zero_pad(1 + rng.below(2))}:{slot % 2 * 3}0{pick(edit rng, ["", ":00"])}",
      "{row.calls}",
      cell(row.handle, row.calls, edit rng),
      cell(row.patience, row.calls, edit rng),
    ]
    lines.push(order.map(column => cells[column]).join(","))

    traffic = Traffic {
      calls: row.calls,
      handle_seconds: row.handle else 240.0,
      patience_seconds: row.patience else 90.0,
    }

    expected.push(HalfHour { start: 30 * slot, traffic })
  }

  repeat = lines[0]
  for _ in 0..rng.below(4) { lines.push(blank_row(edit rng)) }
  rng.shuffle(edit lines)
  names = ["date", "time", "calls", "handle_seconds", "patience_seconds"]
  text = "{order.map(column => names[column]).join(",")}\n{lines.join("\n")}"
  expect parsed(text) == expected
  expect complaint("{text}\n{repeat}").ends_with("is listed twice")
}

// A slot is a half hour of the two weeks from Monday 2027-01-11.
const slot_count = 14 * 48

fn slot_name(slot: Int, separator: Str) -> Text {
  "2027-01-{11 + slot / 48}{separator}{(slot % 48 / 2).zero_pad(2)}:{slot % 2 * 3}0"
}

fn random_opening(edit rng: random.Rng) -> Opening {
  var days = List<Weekday>()
  for day in Weekday.all {
    if rng.below(3) > 0 { days.push(day) }
  }

  from = if rng.below(4) == 0 { 0 } else { rng.below(48) }
  until = if rng.below(4) == 0 { 48 } else { from + 1 + rng.below(48 - from) }
  Opening { days, from: half_hours(from), until: half_hours(until) }
}

// The rule, one slot at a time. `calls` has none for a slot that has no row.
fn expected_complaint(calls: [Int?], is_open_at: [Bool]) -> Text {
  first = calls.find_where(row => row is not none) else return "there are no half hours"
  last = calls.find_last_where(row => row is not none) else panic("there's a first")
  for slot in first / 48 * 48..last / 48 * 48 + 48 {
    name = slot_name(slot, " ")
    if is_open_at[slot] and calls[slot] is none {
      return "{name} is missing (write 0 if it has no calls)"
    }

    if not is_open_at[slot] and calls[slot] is some(count) and count > 0 {
      return "{name} has calls, but the line is closed"
    }
  }

  "accepted"
}

test "with any opening hours, the earliest lost row or closed call is refused, and nothing else" {
  var rng = random.new(each(0..500)), open = List<Opening>()
  for _ in 0..1 + rng.below(3) { open.push(random_opening(edit rng)) }

  var is_open_at = List.filled(slot_count, false)
  for entry in open {
    for day in 0..14 {
      if not entry.days.has(Weekday.all[day % 7]) { continue }
      for slot in entry.from.minutes / 30..entry.until.minutes / 30 {
        is_open_at[48 * day + slot] = true
      }
    }
  }

  // Begin with a whole forecast. Then lose some runs of rows, and add some rows anywhere.
  var calls = List<Int?>.filled(slot_count, none)
  first_day = rng.below(7)
  for slot in 48 * first_day..48 * (first_day + 1 + rng.below(7)) {
    if is_open_at[slot] { calls[slot] = rng.below(3) }
  }

  for _ in 0..rng.below(4) {
    slot = rng.below(slot_count)
    match rng.below(4) {
      0 => calls[slot] = none
      1 => for lost in slot / 48 * 48..slot { calls[lost] = none }
      2 => for lost in slot..min(slot + 96, slot_count) { calls[lost] = none }
      else => calls[slot] = rng.below(2)
    }
  }

  var lines = List<Text>()
  for slot, row in calls {
    if row is some(count) { lines.push("{slot_name(slot, ",")},{count}") }
  }

  rng.shuffle(edit lines)
  text = "date,time,calls\n{lines.join("\n")}"
  expect complaint(text, open) == expected_complaint(calls, is_open_at)
}

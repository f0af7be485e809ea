import random
import ./need { Target }

fn parsed(text: Str) -> List<HalfHour> {
  target = Target { percent: 80, within_seconds: 20.0 }
  parse(text, Policy { target, handle_seconds: 240.0, patience_seconds: 90.0, shifts: [] })
}

fn complaint(text: Str) -> Text {
  _ = parsed(text) catch e { return "{e}" }
  "accepted"
}

test "rows come out in order, with the policy's averages where they have none" {
  text =
    "\u{feff}Date, Time,Calls,handle_seconds\r\n1970-01-02,9:00, 2.5,\r\n1970-01-01,08:30,0,60\r\n"
  expect parsed(text) == [
    HalfHour {
      start: 510,
      traffic: Traffic { calls: 0.0, handle_seconds: 60.0, patience_seconds: 90.0 },
    },
    HalfHour {
      start: 1980,
      traffic: Traffic { calls: 2.5, handle_seconds: 240.0, patience_seconds: 90.0 },
    },
  ]
  expect parsed(
    "date,time,calls,patience_seconds\n2027-01-11,8:00,1,45"
  )[0].traffic.patience_seconds == 45.0
}

test "a bad cell is refused, with its line and column" {
  (row, column) = each(
    ("2027-02-30,8:00,1,60", "date"),
    ("2027-01-11,8:15,1,60", "time"),
    ("2027-01-11,24:00,1,60", "time"),
    ("2027-01-11,8:00,-1,60", "calls"),
    ("2027-01-11,8:00,100001,60", "calls"),
    ("2027-01-11,8:00,NaN,60", "calls"),
    ("2027-01-11,8:00,,60", "calls"),
    ("2027-01-11,8:00,1,0", "handle_seconds"),
  )

  message = complaint("date,time,calls,handle_seconds\n{row}\n")
  expect message.contains("line 2") and message.contains(column)
}

test "a half hour that's repeated, or missing from the middle of a day, is refused" {
  first = "date,time,calls\n2027-01-11,8:00,1\n"
  expect complaint("{first}2027-01-11,08:00,2") == "2027-01-11 08:00 is listed twice"
  expect complaint("{first}2027-01-11,9:00,2")
    == "2027-01-11 08:30 is missing (write 0 if it has no calls)"
  expect complaint("{first}2027-01-13,9:00,2") == "accepted"
}

test "a wrong header, or no rows, is refused" {
  expect complaint("date,time,calls,handle\n2027-01-11,8:00,1,60")
    .starts_with(`the column "handle"`)
  expect complaint("date,time\n2027-01-11,8:00").contains("calls")
  expect complaint("date,time,calls, Calls\n2027-01-11,8:00,1,2") != "accepted"
  expect complaint(each("", "date,time,calls\n")) == "there are no half hours"
}

data Cells { calls: Calls, handle: Seconds?, patience: Seconds? }
type Rows = List<Cells> where 1 <= it.size <= 60

fn cell(seconds: Seconds?) -> Text {
  if seconds is some(value) { "{value}" } else { "" }
}

test "each row becomes its own half hour, in whatever order the rows and columns come" (
  rows: Rows,
  first_slot: u8,
  seed: u64,
) {
  var rng = random.new(seed), order: List<Int> = [0, 1, 2, 3, 4]
  rng.shuffle(edit order)

  var lines = List<Text>(), expected = List<HalfHour>()
  for i, row in rows {
    slot = Int(first_slot) + i
    cells: List<Text> = [
      "1970-01-{(1 + slot / 48).zero_pad(2)}",
      "{slot % 48 / 2}:{slot % 2 * 3}0",
      "{row.calls}",
      cell(row.handle),
      cell(row.patience),
    ]
    lines.push(order.map(column => cells[column]).join(","))

    traffic = Traffic {
      calls: row.calls,
      handle_seconds: row.handle else 240.0,
      patience_seconds: row.patience else 90.0,
    }

    expected.push(HalfHour { start: 30 * slot, traffic })
  }

  rng.shuffle(edit lines)
  names = ["date", "time", "calls", "handle_seconds", "patience_seconds"]
  text = "{order.map(column => names[column]).join(",")}\n{lines.join("\n")}"
  expect parsed(text) == expected
  expect complaint("{text}\n{lines[0]}").ends_with("is listed twice")
}

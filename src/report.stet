// Turns a plan into tables for the manager.
import csv
import time { DayNumber }
import unicode { Align }
import ./clock
import ./need
import ./plan { Plan, Staffing }
import ./roster { Span }
import ./schedule { Schedule, week_of }

// The first row is the header.
type Table { rows: List<List<Text>>, alignments: List<Align> }

fn Table.new(columns: [(Str, Align)]) -> Table {
  Table {
    rows: [columns.map(column => Text(column.0))],
    alignments: columns.map(column => column.1),
  }
}

fn Table.section(self, title: Str) -> Text {
  if @rows.size == 1 { return "{title}: none\n" }
  "{title}\n{unicode.format_table(@rows, @alignments)}"
}

pub fn full_text(plan: Plan) -> Text {
  target = plan.target
  percent = target.percent.text().without_trailing_zeros()
  var sections: List<Text> = [
    "Target: {percent}% of calls answered within {target.within_seconds} seconds\n",
    roster_table(plan).section("Roster"),
  ]

  if plan.schedules is some(schedules) {
    sections.push(people_table(schedules).section("People"))
    sections.push(hours_table(schedules).section("Hours"))
  }

  sections += [waits_table(plan).section("Predicted waits"), shortfalls_text(plan), summary(plan)]
  sections.join("\n")
}

pub type Sheet = roster | waits | people | hours

pub fn csv_text(plan: Plan, sheet: Sheet) -> Text {
  chosen = match sheet {
    :roster => roster_table(plan)
    :waits => waits_table(plan)
    :people => people_table(plan.schedules else panic("this sheet needs a team"))
    :hours => hours_table(plan.schedules else panic("this sheet needs a team"))
  }

  var writer = csv.Writer.for_people(',', line_ending: :lf)
  for row in chosen.rows { writer.write_row(row) }
  writer.take_text()
}

pub fn shortfalls_text(plan: Plan) -> Text { shortfalls_table(plan).section("Short half hours") }

fn shortfalls_table(plan: Plan) -> Table {
  // Below the header, each short half hour has a row, and there are no others.
  claim result.rows.size == 1 + plan.shortfalls().size
  claim every i, short in plan.shortfalls() { result.rows[i + 1] == shortfall_row(short) }

  var table = Table([
    ("Date", :left),
    ("Time", :left),
    ("Needed", :right),
    ("Cover", :right),
    ("Short", :right),
  ])
  for short in plan.shortfalls() { table.rows.push(shortfall_row(short)) }
  table
}

fn shortfall_row(short: Staffing) -> List<Text> {
  when(short.start) + counts(short) + ["{short.needed - short.cover}"]
}

fn roster_table(plan: Plan) -> Table {
  var table = Table([
    ("Date", :left),
    ("Start", :left),
    ("End", :left),
    ("Shift", :left),
    ("Agents", :right),
    ("Breaks", :left),
  ])
  for duty in plan.duties {
    work = duty.work
    table.rows.push(date_and_times(work.hours) + [work.shift, "{duty.agents}", times(work.breaks)])
  }

  table
}

fn people_table(schedules: [Schedule]) -> Table {
  var table = Table([
    ("Name", :left),
    ("Date", :left),
    ("Start", :left),
    ("End", :left),
    ("Shift", :left),
    ("Breaks", :left),
  ])
  for schedule in schedules {
    for work in schedule.works {
      table.rows.push(
        [schedule.person.name] + date_and_times(work.hours) + [work.shift, times(work.breaks)]
      )
    }
  }

  table
}

fn hours_table(schedules: [Schedule]) -> Table {
  var table = Table([
    ("Name", :left),
    ("Week", :left),
    ("Shifts", :right),
    ("Hours", :right),
    ("Limit", :right),
  ])

  weeks = Set.of(schedules.flat_map(schedule => schedule.works.map(work => week_of(work))))
    .keys()
    .sorted()
  for schedule in schedules {
    for week in weeks {
      table.rows.push([
        schedule.person.name,
        monday_text(week),
        "{schedule.works.count(work => week_of(work) == week)}",
        hours(schedule.minutes_in(week)),
        hours(schedule.person.max_hours.minutes),
      ])
    }
  }

  table
}

// The calendar begins on a Saturday, so its first week's Monday isn't a Date.
fn monday_text(week: Int) -> Text {
  if DayNumber.of(week / clock.day) is none { "-0001-12-27" } else { "{clock.date_of(week)}" }
}

fn waits_table(plan: Plan) -> Table {
  var table = Table([
    ("Date", :left),
    ("Time", :left),
    ("Calls", :right),
    ("Needed", :right),
    ("Cover", :right),
    ("In time %", :right),
    ("Give up %", :right),
    ("Wait s", :right),
  ])

  predictions = plan.predictions()
  for i, half_hour in plan.half_hours {
    var row = when(half_hour.start) + [half_hour.traffic.calls.to_fixed(1)] + counts(half_hour)
    if predictions[i] is some(prediction) {
      row.push("{need.percent_reached(prediction.answered_in_time)}")
      row.push((100.0 * prediction.give_up).to_fixed(2))
      if prediction.wait_seconds is some(wait) { row.push(wait.to_fixed(1)) }
    }

    row.grow_to(table.alignments.size, "")
    table.rows.push(row)
  }

  table
}

fn summary(plan: Plan) -> Text {
  shifts = plan.duties.sum(duty => duty.agents)
  rostered = plan.duties.sum(duty => duty.agents * duty.work.hours.minutes())
  needed = plan.half_hours.sum(half_hour => half_hour.needed * clock.half_hour)
  missing = plan.shortfalls().sum(short => (short.needed - short.cover) * clock.half_hour)
  totals = "{hours(rostered)} rostered, {hours(needed)} needed, {hours(missing)} short"
  "Shifts: {shifts}. Agent hours: {totals}.\n"
}

fn when(moment: Int) -> List<Text> { ["{clock.date_of(moment)}", clock.time_of(moment)] }

fn counts(half_hour: Staffing) -> List<Text> { ["{half_hour.needed}", "{half_hour.cover}"] }

fn date_and_times(span: Span) -> List<Text> { when(span.start) + [clock.time_of(span.end)] }

fn times(breaks: [Span]) -> Text {
  breaks.map(pause => "{clock.time_of(pause.start)}-{clock.time_of(pause.end)}").join(" ")
}

fn hours(minutes: Int) -> Text { "{F64(minutes) / 60.0}" }

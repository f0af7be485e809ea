// Turns a plan into tables for the manager.
import csv
import unicode { Align }
import ./clock
import ./need
import ./plan { Plan, Staffing }
import ./roster { Span }

// The first row is the header.
type Table { rows: List<List<Text>>, alignments: List<Align> }

fn Table.new(columns: [(Str, Align)]) -> Table {
  Table {
    rows: [columns.map(column => Text(column.0))],
    alignments: columns.map(column => column.1),
  }
}

fn Table.section(self, title: Str) -> Text {
  if @rows.size == 1 { return "{title}: none\n" }
  "{title}\n{unicode.format_table(@rows, @alignments)}"
}

pub fn full_text(plan: Plan) -> Text {
  target = plan.target
  percent = target.percent.text().without_trailing_zeros()
  sections: List<Text> = [
    "Target: {percent}% of calls answered within {target.within_seconds} seconds\n",
    roster_table(plan).section("Roster"),
    waits_table(plan).section("Predicted waits"),
    shortfalls_text(plan),
    summary(plan),
  ]

  sections.join("\n")
}

pub type Sheet = roster | waits

pub fn csv_text(plan: Plan, sheet: Sheet) -> Text {
  chosen = match sheet {
    :roster => roster_table(plan)
    :waits => waits_table(plan)
  }

  var writer = csv.Writer.for_people(',', line_ending: :lf)
  for row in chosen.rows { writer.write_row(row) }
  writer.take_text()
}

pub fn shortfalls_text(plan: Plan) -> Text { shortfalls_table(plan).section("Short half hours") }

fn shortfalls_table(plan: Plan) -> Table {
  // Below the header, each short half hour has a row, and there are no others.
  claim result.rows.size == 1 + plan.shortfalls().size
  claim every i, short in plan.shortfalls() { result.rows[i + 1] == shortfall_row(short) }

  var table = Table([
    ("Date", :left),
    ("Time", :left),
    ("Needed", :right),
    ("Cover", :right),
    ("Short", :right),
  ])
  for short in plan.shortfalls() { table.rows.push(shortfall_row(short)) }
  table
}

fn shortfall_row(short: Staffing) -> List<Text> {
  when(short.start) + counts(short) + ["{short.needed - short.cover}"]
}

fn roster_table(plan: Plan) -> Table {
  var table = Table([
    ("Date", :left),
    ("Start", :left),
    ("End", :left),
    ("Shift", :left),
    ("Agents", :right),
    ("Breaks", :left),
  ])
  for duty in plan.duties {
    breaks = duty.breaks.map(pause => times(pause)).join(" ")
    table.rows.push(
      when(duty.hours.start) + [clock.time_of(duty.hours.end), duty.shift, "{duty.agents}", breaks]
    )
  }

  table
}

fn waits_table(plan: Plan) -> Table {
  var table = Table([
    ("Date", :left),
    ("Time", :left),
    ("Calls", :right),
    ("Needed", :right),
    ("Cover", :right),
    ("In time %", :right),
    ("Give up %", :right),
    ("Wait s", :right),
  ])

  predictions = plan.predictions()
  for i, half_hour in plan.half_hours {
    var row = when(half_hour.start) + [half_hour.traffic.calls.to_fixed(1)] + counts(half_hour)
    if predictions[i] is some(prediction) {
      row.push("{need.percent_reached(prediction.answered_in_time)}")
      row.push((100.0 * prediction.give_up).to_fixed(2))
      if prediction.wait_seconds is some(wait) { row.push(wait.to_fixed(1)) }
    }

    row.grow_to(table.alignments.size, "")
    table.rows.push(row)
  }

  table
}

fn summary(plan: Plan) -> Text {
  shifts = plan.duties.sum(duty => duty.agents)
  rostered = plan.duties.sum(duty => duty.agents * duty.hours.minutes())
  needed = plan.half_hours.sum(half_hour => half_hour.needed * clock.half_hour)
  missing = plan.shortfalls().sum(short => (short.needed - short.cover) * clock.half_hour)
  totals = "{hours(rostered)} rostered, {hours(needed)} needed, {hours(missing)} short"
  "Shifts: {shifts}. Agent hours: {totals}.\n"
}

fn when(moment: Int) -> List<Text> { ["{clock.date_of(moment)}", clock.time_of(moment)] }

fn counts(half_hour: Staffing) -> List<Text> { ["{half_hour.needed}", "{half_hour.cover}"] }

fn times(span: Span) -> Text { "{clock.time_of(span.start)}-{clock.time_of(span.end)}" }

fn hours(minutes: Int) -> Text { "{F64(minutes) / 60.0}" }

// These tests run the real main on a simulated machine.
import server/scenarios { CommandResult, run_command, start_command, write_file }

const calls = """
  date,time,calls
  2027-01-11,8:00,100
  2027-01-11,8:30,0
  2027-01-11,9:00,10
  """

const shifts = `
  {"target": {"percent": 80, "within_seconds": 20}, "handle_seconds": 240, "patience_seconds": 90,
   "shifts": [{"name": "Early", "length": "1:30", "starts": ["8:00"], "max_per_day": 20,
               "breaks": [{"minutes": 15, "after": "0:30-1:00"}]}]}
  `

fn with_tool(scene: fn()) {
  scenarios.run(main, autostart: false, files: [("calls", calls), ("shifts", shifts)], scene)
}

test "it prints each half hour's need" with scenarios {
  with_tool(() => {
    expect run_command("calls shifts")
      == CommandResult { stdout: "2027-01-11 08:00 15\n2027-01-11 08:30 0\n2027-01-11 09:00 3\n" }
  })
}

fn refusal(message: Str) -> CommandResult {
  CommandResult { exit_code: 2, stderr: "staffing: {message}\n" }
}

test "a mistake names its file, and nothing is planned" with scenarios {
  with_tool(() => {
    expect run_command("x shifts") == refusal("x: no such file or folder")
    write_file("bad", calls.replace("8:30", "8:00"))
    expect run_command("bad shifts") == refusal("bad: 2027-01-11 08:00 is listed twice")
    write_file("bad", shifts.replace("240", "0"))
    expect run_command("calls bad") == refusal(`bad: "handle_seconds": must be from 1 to 86400`)
    expect run_command("calls").exit_code == 2
  })
}

test "output that's lost is reported" with scenarios {
  with_tool(() => {
    process = start_command("calls shifts")
    process.close_output()
    expect process.wait_for_exit(1m) == 3
  })
}

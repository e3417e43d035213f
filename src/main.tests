// These tests run the real main on a simulated machine.
import server/scenarios { CommandResult, run_command }

fn with_tool(scene: fn()) {
  files = [
    ("run.csv", "distance_ft,gauge_in,cant_in\n0,56.5,0\n1,58,0\n"),
    ("bad.csv", "distance_ft,gauge_in,cant_in\n0,56.5,0\n0,58,0\n"),
  ]

  scenarios.run(main, autostart: false, files: files.map(x => (x.0, x.1.bytes)), scene)
}

fn refused(message: Str) -> CommandResult {
  CommandResult { exit_code: 2, stderr: "trackcheck: {message}\n" }
}

test "a survey is read, or refused with its file and line" with scenarios {
  with_tool(() => {
    expect run_command("--spacing 1 run.csv") == CommandResult { stdout: "2 samples over 1 ft\n" }
    expect run_command("--spacing 1 x.csv") == refused("x.csv: no such file or folder")
    expect run_command("--spacing 1 bad.csv")
      == refused(`bad.csv:3: distance_ft is "0", but must be more than the 0 before it`)
  })
}

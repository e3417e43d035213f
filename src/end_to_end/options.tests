// Which command lines are refused.
import server/scenarios
import ./command { Files, run, usual }

test "a bad option is refused" with scenarios {
  outcome = run(Files {}, each("--start 1 --direction up --spacing 0", "{usual} --gauge 1435", ""))
  expect outcome.exit_code == 2 and outcome.stdout == ""
}

test "--curves and --positive-rail are refused without each other" with scenarios {
  (given, missing) =
    each(("--curves curves.csv", "--positive-rail"), ("--positive-rail left", "--curves"))
  outcome = run(Files {}, "--start 10 --direction up --spacing 26.4 {given}")
  expect outcome.exit_code == 2 and outcome.stdout == ""
  expect outcome.stderr.contains("missing {missing}")
}

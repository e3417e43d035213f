import ./fixtures { rerouted }
import ./mileposts { Milepost }

// The car's odometer reads 100 at the first sample.
fn route(milepost: Milepost, section: Text?, direction: Direction, length: Feet) -> Route {
  start = Spot { milepost, section }
  Route(rerouted(), start, direction, Span { from: 100, to: 100 + length })
}

fn misfit(milepost: Milepost, section: Text?, direction: Direction, length: Feet) -> Text {
  _ = route(milepost, section, direction, length) catch Misfit(e) { return e.message }
  "accepted"
}

fn jump_list(run: Route) -> Text {
  run.jumps()
    .map(jump => "{feet_text(jump.distance)}: {jump.leaves.text()} > {jump.enters.text()}")
    .join("; ")
}

test "a car that travels up the line meets the jumps in order" {
  run = route(10.25, none, :up, 16000)
  expect run.place(100).text() == "10.2500 West"
  expect run.place(5380).text() == "10.7500 Bypass"
  expect jump_list(run)
    == "4060: 11.0000 West > 10.5000 Bypass; 9340: 11.5000 Bypass > 20.0000 East"
  expect run.jumps().map(jump => jump.repeats) == [true, false]
}

test "a car can travel down the line" {
  run = route(20.5, none, :down, 10560)
  expect run.place(5380).text() == "11.0000 Bypass"
  expect run.place(10660).text() == "10.5000 West"
  expect jump_list(run)
    == "2740: 20.0000 East > 11.5000 Bypass; 8020: 10.5000 Bypass > 11.0000 West"
}

test "a repeat needn't be of the section just before" {
  line = mileposts.parse(fixtures.mileposts_csv("A,0,10 B,20,20.05 C,9.9,15"))
  run = Route(line, Spot { milepost: 9, section: none }, :up, Span { from: 0, to: 10560 })
  expect run.jumps().map(jump => jump.repeats) == [false, true]
}

test "jumps outside the survey are left out" {
  expect jump_list(route(11.1, none, each(Direction.all), 100)) == ""
}

test "a start at a repeated milepost needs its section" {
  expect misfit(10.75, none, :up, 1)
    == "milepost 10.7500 repeats: give --section as one of West, Bypass"
  expect route(10.75, "bypass", :up, 1).place(100).text() == "10.7500 Bypass"
  expect route(21, none, :up, 1).place(100).text() == "21.0000 Yard"
}

test "a start right at a jump can be given on either side of it" {
  direction = each(Direction.all)
  entered = if direction is :up { "10.5000 Bypass" } else { "11.0000 West" }
  expect route(11, "West", direction, 1).place(100).text() == entered
  expect route(10.5, "Bypass", direction, 1).place(100).text() == entered
}

test "a section can be named as it looks in the report" {
  line = mileposts.parse("section,from_mp,to_mp\nWest,0,1\nOld\u{a0}Main\u{200b},0,1")
  start = Spot { milepost: 0.5, section: "Old Main" }
  expect Route(line, start, :up, Span { from: 0, to: 0 }).place(0).section == line.sections[1].name
}

test "a start that isn't on the line is refused" {
  expect misfit(15, none, :up, 1) == "milepost 15.0000 is not on the line"
  expect misfit(10.25, "East", :up, 1) == "milepost 10.2500 is not on East"
  expect misfit(10.25, "North", :up, 1) == `the line has no section named "North"`
}

test "a survey may reach an end of the line, but not pass it" {
  direction = each(Direction.all)
  milepost: Milepost = if direction is :up { 21.9 } else { 10.1 }
  expect misfit(milepost, none, direction, 528) == "accepted"
  expect misfit(milepost, none, direction, 528.001)
    .starts_with("the survey is 528.001 ft long, but the line ends 528 ft {direction.name} from")
}

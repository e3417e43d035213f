import ./fixtures { drawn, rules_of }
import ./units { feet_text }

fn found_in(picture: Str, lengths: [Length]) -> Text {
  twists = lengths.map(length => " twist,{length},1,0").join("")
  find(drawn(picture), rules_of("cant,,1,0{twists}"))
    .map(row => "{feet_text(row.length)}: {feet_text(row.span.from)}-{feet_text(row.span.to)}")
    .join(", ")
}

test "missing cant is extended by the twist's length, but not beyond the survey" {
  expect found_in(each("####_####", "#### ####"), [1.5]) == "1.5: 1.5-6.5"
  expect found_in("####_####", [1_000_000_000]) == "1000000000: 0-8"
  expect found_in("_", [2]) == "2: 0-0"
}

test "stretches are one if they touch, and two if they don't quite" {
  expect found_in("###_#####_###", [2]) == "2: 0-12"
  expect found_in("###_#####_###", [1.999]) == "1.999: 0.001-5.999, 1.999: 6.001-11.999"
}

test "stretches are in order of their start, and then of the table" {
  expect found_in("_#########_#", [2, 1, 3]) == "2: 0-3, 1: 0-2, 3: 0-4, 3: 6-11, 2: 7-11, 1: 8-11"
}

test "nothing is listed without missing cant, or without a twist" {
  expect found_in("###", [1, 9]) == ""
  expect found_in("#_#", []) == ""
}

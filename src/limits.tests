import ./fixtures { refusal, rules_of }

test "a deviation has to be over a limit, and the order of the rows doesn't matter" {
  rule = rules_of("cant,,1.25,25 cant,,1,60 cant,,1.5,0")[0]
  expect rule.speed_for(1) is none
  expect rule.speed_for(1.0001) == 60
  expect rule.speed_for(1.25) == 60
  expect rule.speed_for(1.3) == 25
  expect rule.speed_for(99) == 0
}

test "each length of twist is a check of its own" {
  rules = rules_of("twist,62,2,25 Wide_Gauge,,1,60 twist,31,2,10 twist,62.0,3,10")
  expect rules.map(rule => "{rule.check.title()}: {rule.limits.size}").join(", ")
    == "62 ft twist: 2, wide gauge: 1, 31 ft twist: 1"
}

test "rows that contradict each other are refused" {
  second = each("cant,,1,40", "cant,,1,25", "cant,,2,60", "cant,,0.5,25")
  expect refusal(rules_of, "cant,,1,40 {second}")
    .starts_with("3: this conflicts with the row that gives 40 mph for cant over 1 in")
  expect refusal(rules_of, "cant,,1,40 cant,,2,40 wide_gauge,,3,60") == "accepted"
}

test "a bad cell is refused" {
  expect refusal(rules_of, "gage,,1,60")
    == `2: check is "gage", but must be wide_gauge, narrow_gauge, cant, total_cant or twist`
  expect refusal(rules_of, "cant,62,1,60")
    == `2: length_ft is "62", but must be empty, since only twist has a length`
  expect refusal(rules_of, "total_cant,62,1,60").starts_with(`2: length_ft is "62"`)
  expect refusal(rules_of, "twist,,1,60").starts_with(`2: length_ft is ""`)
  expect refusal(rules_of, "twist,0,1,60").starts_with(`2: length_ft is "0"`)
  expect refusal(rules_of, "narrow_gauge,,-0.5,60") == `2: over_in is "-0.5", but must be 0 or more`
  expect refusal(rules_of, "cant,,1,{each("-1", "2.5", "")}").starts_with("2: speed_mph is ")
}

expect refusal(rules_of, "") == "0: there are no limits"

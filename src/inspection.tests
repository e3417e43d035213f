import ./fixtures { rules_of, survey_of }

fn inspected(rows: Str) -> Findings {
  inspect(survey_of(rows), rules_of("wide_gauge,,1,10 twist,2,1,40"), Design { gauge: 56 }, none)
}

test "defects of different kinds keep their own speeds, and the lowest governs" {
  findings = inspected("0,56,0 1,56,0 2,58,2 3,58,2 4,56,2")
  expect findings.defects.map(defect => defect.speed) == [40, 10]
  expect findings.zones == [
    Zone { span: Span { from: 0, to: 2 }, speed: 40 },
    Zone { span: Span { from: 2, to: 3 }, speed: 10 },
  ]
}

test "each sensor's gaps are listed, and so is cant that is too short for twist" {
  expect inspected("0,56,0 1,56,0 2,56, 3,56,0 4,,0 5,56,0").unmeasured == [
    UnmeasuredTrack { span: Span { from: 0, to: 1 }, missing: :twist(2) },
    UnmeasuredTrack { span: Span { from: 1, to: 3 }, missing: :cant },
    UnmeasuredTrack { span: Span { from: 3, to: 5 }, missing: :gauge },
  ]
}

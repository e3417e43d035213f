import ./fixtures { drawn }

fn runs_in(picture: Str) -> Text {
  track = drawn(picture)
  runs(track, track.has_cant).map(run => "{run.first}-{run.last}").join(" ")
}

fn unmeasured_in(picture: Str) -> Text {
  track = drawn(picture)
  find(track, track.has_cant)
    .map(span => "{span.from.to_int(:down)}-{span.to.to_int(:down)}")
    .join(" ")
}

test "an unmarked sample or a missing row ends a run" {
  expect runs_in("###") == "0-2"
  expect runs_in("##_#") == "0-1 3-3"
  expect runs_in("## ##") == "0-1 2-3"
  expect runs_in("__") == ""
}

test "an unmeasured stretch reaches to the readings on each side" {
  expect unmeasured_in("####") == ""
  expect unmeasured_in("##__##") == "1-4"
  expect unmeasured_in("## ##") == "1-3"
  expect unmeasured_in("#_  _#") == "0-5"
  expect unmeasured_in("#_#_#") == "0-2 2-4"
}

test "an unmeasured stretch stops at the ends of the survey" {
  expect unmeasured_in("__##_") == "0-2 3-4"
  expect unmeasured_in("___") == "0-2"
  expect unmeasured_in("_") == "0-0"
  expect unmeasured_in("#") == ""
}

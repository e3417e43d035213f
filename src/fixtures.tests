// What the tests make their inputs from. model.tests has its own, and mustn't use these.

// Each of these gives a file's text. It takes the rows below the header, with spaces between them.
pub fn survey_csv(rows: Str) -> Text { as_lines("distance_ft,gauge_in,cant_in {rows}") }
pub fn limits_csv(rows: Str) -> Text { as_lines("check,length_ft,over_in,speed_mph {rows}") }
pub fn mileposts_csv(rows: Str) -> Text { as_lines("section,from_mp,to_mp {rows}") }
pub fn curves_csv(rows: Str) -> Text { as_lines("section,milepost,cant_in {rows}") }

fn as_lines(rows: Str) -> Text { "{rows.replace(" ", "\n")}\n" }

// Joins one check's nearby defects, since sensor noise breaks one bad spot into several.
import ./defects { Defect, Reading }
import ./gaps { Run }
import ./survey { Survey }
import ./units { Length, Span }

// Takes the defects that were found in these readings, in the order of travel.
pub fn join(parts: [Defect], survey: Survey, readings: [Reading?], within: Length) -> List<Defect> {
  var joined = List<Defect>(), next = 0
  while next < parts.size {
    first = next
    next += 1
    while next < parts.size and can_join(parts[next - 1], parts[next], survey, readings, within) {
      next += 1
    }

    joined.push(as_one(parts[first..next]))
  }

  joined
}

// Missing data keeps two defects apart however near they are, since nobody knows what is there.
fn can_join(
  earlier: Defect,
  later: Defect,
  survey: Survey,
  readings: [Reading?],
  within: Length,
) -> Bool {
  if later.span.from - earlier.span.to > within { return false }
  for at in earlier.run.last + 1..later.run.first + 1 {
    if readings[at] is none or survey.skips_before(at) { return false }
  }

  true
}

fn as_one(chain: [Defect]) -> Defect {
  first = chain[0]
  last = chain[chain.size - 1]
  worst = chain.max_by(part => part.worst.deviation) else panic("a chain has a part")
  Defect {
    ..worst,
    run: Run { first: first.run.first, last: last.run.last },
    span: Span { from: first.span.from, to: last.span.to },
  }
}

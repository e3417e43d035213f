// Joins one check's nearby defects, since sensor noise breaks one bad spot into several.
import ./defects { Defect }
import ./gaps { Run }
import ./survey { Survey }
import ./units { Length, Span }

// Takes the check's defects in the order of travel, and which samples its sensor read.
pub fn join(parts: [Defect], survey: Survey, has_data: [Bool], within: Length) -> List<Defect> {
  var joined = List<Defect>(), next = 0
  while next < parts.size {
    first = next
    next += 1
    while next < parts.size and can_join(parts[next - 1], parts[next], survey, has_data, within) {
      next += 1
    }

    joined.push(as_one(parts[first..next]))
  }

  joined
}

// Missing data keeps two defects apart however near they are, since nobody knows what is there.
fn can_join(
  earlier: Defect,
  later: Defect,
  survey: Survey,
  has_data: [Bool],
  within: Length,
) -> Bool {
  if later.span.from - earlier.span.to > within { return false }
  for at in earlier.run.last + 1..later.run.first + 1 {
    if not has_data[at] or survey.skips_before(at) { return false }
  }

  true
}

fn as_one(chain: [Defect]) -> Defect {
  first = chain[0]
  last = chain[chain.size - 1]
  worst = chain.max_by(part => part.worst.deviation) else panic("a chain has a part")
  Defect {
    ..worst,
    run: Run { first: first.run.first, last: last.run.last },
    span: Span { from: first.span.from, to: last.span.to },
  }
}

// Turns defects that may overlap into the speed that governs on each piece of track.
import ./units { Distance, Feet, Mph, Span }

pub data Zone { span: Span, speed: Mph }

// Whether trains are held to this speed, or a lower one, at this place.
pub spec fn is_held_to(zones: [Zone], at: Feet, speed: Int) -> Bool {
  any zone in zones { zone.span.covers(at) and zone.speed <= speed }
}

// Whether, all along the zone, some defect calls for its speed.
pub spec fn is_called_for(zone: Zone, defects: [Zone]) -> Bool {
  every at: Feet {
    if zone.span.covers(at) {
      any defect in defects { defect.span.covers(at) and defect.speed == zone.speed }
    }
  }
}

pub spec fn are_in_order(zones: [Zone]) -> Bool {
  every k in 1..zones.size { zones[k - 1].span.to <= zones[k].span.from }
}

// Whether each place has the lowest speed of the defects on it, and no limit if there are none.
pub spec fn govern(zones: [Zone], defects: [Zone]) -> Bool {
  are_in_order(zones)
    and (every zone in zones { is_called_for(zone, defects) })
    and every defect in defects {
      every at: Feet {
        if defect.span.covers(at) { is_held_to(zones, at, defect.speed) }
      }
    }
}

// Takes each defect's span and speed. The zones that it returns are in order, and share at most an
// end, where the lower speed holds.
pub fn governing(defects: [Zone]) -> List<Zone> {
  claim govern(result, defects)

  sorted = defects.sorted_by(defect => defect.span.from)
  var zones = List<Zone>()
  if sorted.is_empty() { return zones }

  // The track before `here` is done. `open` has the defects before `next` that reach `here`.
  var here: Distance = sorted[0].span.from, open = List<Zone>(), next = 0
  loop {
    invariant 0 <= next <= sorted.size
    invariant every defect in open { defect.span.covers(here) and defects.has(defect) }
    invariant every k in 0..next { sorted[k].span.to < here or open.has(sorted[k]) }
    invariant every k in next..sorted.size { here <= sorted[k].span.from }
    invariant are_in_order(zones) and (zones.is_empty() or zones[zones.size - 1].span.to <= here)
    invariant every zone in zones { is_called_for(zone, defects) }
    invariant every defect in sorted {
      every at: Feet {
        if at < here and defect.span.covers(at) { is_held_to(zones, at, defect.speed) }
      }
    }

    while next < sorted.size and sorted[next].span.from <= here {
      invariant 0 <= next <= sorted.size
      invariant every defect in open { defect.span.covers(here) and defects.has(defect) }
      invariant every k in 0..next { sorted[k].span.to < here or open.has(sorted[k]) }
      invariant every k in next..sorted.size { here <= sorted[k].span.from }

      open.push(sorted[next])
      next += 1
    }

    // The point gets its own turn, since a defect of one sample has no length.
    on_point = slowest(open) else panic("the sweep only stops on a defect")
    extend(edit zones, Zone { span: Span { from: here, to: here }, speed: on_point.speed })

    open.retain(defect => defect.span.to > here)
    if slowest(open) is some(ahead) {
      var end = ahead.span.to
      if next < sorted.size { end = min(end, sorted[next].span.from) }
      extend(edit zones, Zone { span: Span { from: here, to: end }, speed: ahead.speed })
      here = end
      open.retain(defect => defect.span.to >= here)
    } else if next < sorted.size {
      here = sorted[next].span.from
    } else {
      return zones
    }
  }
}

fn slowest(defects: [Zone]) -> Zone? {
  claim (result is none) == defects.is_empty()
  claim if result is some(found) {
    defects.has(found) and every defect in defects { found.speed <= defect.speed }
  }

  defects.min_by(defect => defect.speed)
}

// Adds a zone, or lengthens the last one if this carries it on at the same speed.
fn extend(edit zones: List<Zone>, zone: Zone) {
  if zones.last() is some(last) and last.span.to == zone.span.from and last.speed == zone.speed {
    zones[zones.size - 1].span.to = zone.span.to
  } else {
    zones.push(zone)
  }
}

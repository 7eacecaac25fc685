import ./selection { Cut, PairCut }

// With an eta of 0, its momentum is its pt.
fn photon(pt: F64, phi: F64) -> Particle { Particle { kind: 22, charge: 0, pt, eta: 0.0, phi } }

// In these two, a `shift` below 0 passes every close call, and one above 0 misses them all.
fn group(rest_mass: F64, window: (F64, F64), shift: F64) -> Group {
  (low, high) = window
  cuts = [Cut(:momentum, :at_least, low + shift), Cut(:momentum, :below, high - shift)]
  Group { rest_mass, cuts }
}

fn pairs(rest_mass: F64, window: (F64, F64), angle: F64, shift: F64) -> Pairs {
  Pairs {
    first: group(0.0, (10.0, 30.0), shift),
    second: group(rest_mass, window, shift),
    cuts: [PairCut(:delta_phi, :above, angle + shift)],
  }
}

fn verdict_on(least: Int, fewest: Int, most: Int) -> Verdict {
  if least <= fewest { :passes } else if least <= most { :too_close } else { :misses }
}

test "a count is too close to call just if its close cuts could settle it either way" {
  pts = [5.0, 10.0, 15.0, 20.0, 25.0, 30.0, 35.0, 40.0]
  (rest_mass, window) = (each(0.0, 0.1), each((10.0, 30.0), (20.0, 40.0), (10.0, 20.0)))
  (angle, formulas) = (each(0.5, 1.0), each(Formulas.all))
  for n in 0..pts.size.pow(3) {
    event = List.filled_by(3, i => photon(pts[n / pts.size.pow(i) % pts.size], F64(i)))
    strict = pairs(rest_mass, window, angle, 1e-9)
    given = pairs(rest_mass, window, angle, 0.0)
    loose = pairs(rest_mass, window, angle, -1e-9)
    for least in 0..=7 {
      expect has_pairs(least, given, event, formulas)
        == verdict_on(least, strict.find(event).size, loose.find(event).size)
      expect has_particles(least, given.second, event, formulas) == verdict_on(
        least,
        event.count(each => strict.second.has(each)),
        event.count(each => loose.second.has(each)),
      )
    }
  }
}

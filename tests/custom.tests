import momenta { Condition, Group, PairCut, Pairs, Particle, Plan, Selection, pack }
import ../demo/collisions { pion_mass, simulate_events }
import ./checks { round_trip }
import ./helpers {
  first_leads, has_total_pt_above, has_total_pt_of, muon, muons, selecting, total_pt,
}

test "a function of the user's keeps its answer, however near its threshold is" {
  offset = each(0.0, 1e-15, -1e-15, 1e-6, -1e-6, 0.01, -0.01)
  for event in simulate_events(20, 6) {
    threshold = total_pt(event) * (1.0 + offset)
    decoded = round_trip(selecting(:custom(has_total_pt_above(_, threshold))), event)
    expect (total_pt(decoded) > threshold) == (total_pt(event) > threshold)
  }
}

test "only the fields that the function needs get bits" {
  event = [muon(1, 20.3, 0.1, 0.2), muon(-1, 7.7, 0.3, 0.4)]
  coarse = round_trip(Plan(), event)
  decoded = round_trip(selecting(:custom(has_total_pt_of(_, total_pt(event)))), event)
  expect decoded == [Particle { ..coarse[0], pt: 20.3 }, Particle { ..coarse[1], pt: 7.7 }]
  expect pack(selecting(:custom(first_leads)), event) == pack(Plan(), event)
}

test "a function can keep two particles in order, where the coarse codes would tie them" {
  event = [muon(1, 20.3, 0.1, 0.2), muon(-1, 20.2, 0.3, 0.4)]
  expect not first_leads(round_trip(Plan(), event))
  expect first_leads(round_trip(selecting(:custom(first_leads)), event))
}

test "each of a plan's functions keeps its own answer, where they disagree" {
  offsets = [each(1e-6, -1e-6), each(1e-9, -1e-9), each(1e-3, -1e-3)]
  is_one_selection = each(false, true)
  for event in simulate_events(5, 13) {
    thresholds = offsets.map(offset => total_pt(event) * (1.0 + offset))
    parts = thresholds.map(threshold => Condition.custom(has_total_pt_above(_, threshold)))

    // An empty `:all_of` is true, so the one selection goes on to each function in turn.
    plan = if is_one_selection {
      selecting(:all_of(parts.map(part => :any_of([part, :all_of([])]))))
    } else {
      Plan(selections: parts.map(condition => Selection { name: "part", condition }))
    }

    decoded = round_trip(plan, event)
    expect thresholds.map(threshold => total_pt(decoded) > threshold)
      == offsets.map(offset => offset < 0.0)

    // Aiming at another function's answer could end with every value exact, which keeps them too.
    expect decoded.map(each => each.phi) == round_trip(Plan(), event).map(each => each.phi)
  }
}

test "a function isn't called on an event that an earlier part has decided" {
  two_muons = Condition.particles(2, muons())
  condition = each(
    Condition.all_of([two_muons, :custom(first_leads)]),
    Condition.any_of([:none_of([two_muons]), :custom(first_leads)]),
    Condition.none_of([:none_of([two_muons]), :custom(first_leads)]),
  )
  event = [muon(1, 20.3, 0.1, 0.2)]
  expect round_trip(selecting(condition), event) == round_trip(Plan(), event)
}

fn has_first_mass_above(event: [Particle], pairs: Pairs, mass: F64) -> Bool {
  pairs.find(event)[0].mass > mass
}

// Each of these events has a pair in the window, but a partly rounded copy of it may have none.
test "a function isn't called on a rounded copy that an earlier part has decided" {
  window = [PairCut(:mass, :above, 90.0), PairCut(:mass, :below, 92.0)]
  (first, second) = each(
    (muons(), muons()),
    (Group { ..muons(), charge: :positive }, Group { ..muons(), charge: :negative }),
  )
  z = Pairs { first, second, cuts: window }
  plan = selecting(:all_of([:pairs(1, z), :custom(has_first_mass_above(_, z, 91.0))]))
  events = simulate_events(2000, 1).filter(event => not z.find(event).is_empty())
  expect events.size > 100
  for event in events {
    expect has_first_mass_above(round_trip(plan, event), z, 91.0)
      == has_first_mass_above(event, z, 91.0)
  }
}

fn has_pair_and_total_pt_above(event: [Particle], pairs: Pairs, threshold: F64) -> Bool {
  if pairs.find(event).is_empty() { panic("the selection doesn't call this function here") }
  total_pt(event) > threshold
}

// Rounding the second muon keeps the pair in its window if the first is exact, but not once that's
// rounded too.
test "a function isn't called on a copy whose pair is lost by rounding both its particles" {
  event = [muon(-1, 46.5, 0.1, 0.3), muon(1, 40.5, -0.5, -3.0)]
  negative = Group { kinds: [13], rest_mass: 0.105658 }
  positive = Group { ..negative, kinds: [-13] }
  (first, second) = each((positive, negative), (negative, positive))
  z = Pairs { first, second, cuts: [PairCut(:mass, :above, 90.0), PairCut(:mass, :below, 92.0)] }
  expect z.find(event)[0].mass.to_fixed(3) == "90.468"

  plan = selecting(:all_of([:pairs(1, z), :custom(has_pair_and_total_pt_above(_, z, 87.0))]))
  expect not plan.selections[0].accepts(event)
  expect not plan.selections[0].accepts(round_trip(plan, event))
}

// Counting all the pairs again for each bit that's tried would run past the test's time limit.
test "a function that follows a count of pairs keeps its answer in a crowded event" {
  event = simulate_events(15, 12).flat_map(each => each)
  everything = Group { rest_mass: pion_mass }
  light = Pairs { first: everything, second: everything, cuts: [PairCut(:mass, :below, 1.0)] }
  plan = selecting(:all_of([:pairs(1, light), :custom(has_total_pt_of(_, total_pt(event)))]))
  expect event.size > 250 and total_pt(round_trip(plan, event)) == total_pt(event)
}

// Selections that count candidates, and the functions that follow them.

import math { tau }
import momenta { Condition, Decay, DecayCut, Group, Particle }
import ./checks { round_trip }
import ./decay_cases { b_event, b_plus, busy_event, four_muons, two_d0s, two_dimuons }
import ./helpers {
  accepts, has_total_pt_of, photon, pion, positions, refinements, selecting, total_pt,
}

test "a cut on the whole decay gives the same answer after packing" {
  (cut, answer) = each(
    (DecayCut(:mass, :above, 5.3898), true),
    (DecayCut(:mass, :above, 5.3899), false),
    (DecayCut(:pt, :above, 12.7), false),
  )
  condition = Condition.candidates(1, b_plus([cut]))
  expect accepts(condition, b_event()) == answer
  expect accepts(condition, round_trip(selecting(condition), b_event())) == answer

  needed = refinements(selecting(condition), b_event())
  expect needed.all(
    each => each.position < 3 and each.reason == :selection("selection") and not each.made_exact
  )
}

test "the ways of one candidate count once" {
  decay = two_dimuons(12.0, 120.0)
  decoded = round_trip(selecting(:candidates(2, decay)), four_muons())
  for event in [four_muons(), decoded] {
    expect accepts(:candidates(1, decay), event) and not accepts(:candidates(2, decay), event)
  }
}

fn has_hard_candidate(event: [Particle], decay: Decay) -> Bool {
  if decay.find(event).is_empty() { panic("the selection doesn't call this function here") }
  event[0].pt + event[1].pt + event[2].pt > 13.31
}

test "a function that follows a count is only given copies that have the candidate" {
  decay = b_plus([DecayCut(:mass, :above, 5.3898)])
  condition = Condition.all_of([:candidates(1, decay), :custom(has_hard_candidate(_, decay))])
  expect not accepts(condition, b_event())
  expect not accepts(condition, round_trip(selecting(condition), b_event()))
}

fn three_photons() -> List<Particle> {
  [
    photon(30.0, 0.0, 0.0),
    photon(30.0, 0.0, tau / 3.0),
    photon(30.0, 0.0, -tau / 3.0),
    pion(1, 20.0, 0.5, 1.0),
  ]
}

fn close_triphoton(cut: DecayCut = DecayCut(:mass, :at_least, 90.0)) -> Condition {
  photons = Group { kinds: [22], rest_mass: 0.0 }
  :candidates(1, Decay { parts: List.filled(3, :group(photons)), cuts: [cut] })
}

test "a cut that's too close to call keeps just its own values exactly" {
  decoded = round_trip(selecting(close_triphoton()), three_photons())
  expect decoded[..3] == three_photons()[..3] and decoded[3].pt == 20.5

  // Their pts cancel, and eta has no part in that.
  needed = refinements(selecting(close_triphoton(DecayCut(:pt, :above, 0.0))), three_photons())
  expect needed.size == 6 and needed.all(each => each.made_exact and each.field != :eta)
}

fn must_not_be_called(_event: [Particle]) -> Bool { panic("a close call comes before this") }

test "an event is stored exactly if a close call on a decay decides whether a function is reached" {
  parts = [close_triphoton(), :custom(must_not_be_called)]
  plan = selecting(each(Condition.all_of(parts), Condition.any_of(parts)))
  expect momenta.unpack(momenta.pack(plan, three_photons())) == three_photons()
}

fn has_hard_pion(event: [Particle]) -> Bool { event[3].pt > 10.0 }

test "a close call that can't change the count leaves other particles coarse" {
  :candidates(_, decay) = close_triphoton() else panic("it's a count")
  plan = selecting(:any_of([:candidates(each(0, 2), decay), :custom(has_hard_pion)]))
  expect round_trip(plan, three_photons())[3].pt == 20.5
}

// Listing the candidates again for each bit that's tried would run past the test's time limit.
test "a function that follows a count of candidates keeps its answer in a busy event" {
  decay = two_d0s([DecayCut(:mass, :above, 5.2), DecayCut(:mass, :below, 5.4)])
  event = busy_event()
  function = Condition.custom(has_total_pt_of(_, total_pt(event)))
  condition = Condition.all_of([:candidates(1, decay), function])
  decoded = round_trip(selecting(condition), event)
  expect accepts(condition, decoded)
    and positions(decay.find(decoded)) == positions(decay.find(event))
}

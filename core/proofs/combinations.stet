// Where a search has got to, and what follows from the definition of combinations.

part of combinations

spec fn are_picks(lists: [Ways], picks: [Int]) -> Bool {
  picks.size <= lists.size and every k, pick in picks { 0 <= pick < lists[k].size }
}

spec fn picked(lists: [Ways], picks: [Int]) -> Ways {
  claim result.size == picks.size
  claim if are_picks(lists, picks) {
    every k, pick in picks { result[k] == lists[k][pick] }
  }

  last = picks.last() else return []
  picked(lists, picks[..picks.size - 1]) + [(lists.get(picks.size - 1) else []).get(last) else []]
}

spec fn left_after(lists: [Ways], twins: [Int?], picks: [Int], next: Int) -> Ways {
  here = completions(lists, twins, picked(lists, picks), next)
  last = picks.last() else return here
  here + left_after(lists, twins, picks[..picks.size - 1], last + 1)
}

// The most steps that it takes to finish one slot, and then to finish the search.
spec fn steps_in(lists: [Ways], depth: Int, next: Int) -> Int {
  decreases (max(lists.size - depth, 0), max((lists.get(depth) else []).size - next, 0))

  claim result >= 1

  if next >= (lists.get(depth) else []).size or next < 0 { return 1 }
  1 + steps_in(lists, depth + 1, 0) + steps_in(lists, depth, next + 1)
}

spec fn steps_after(lists: [Ways], picks: [Int], next: Int) -> Int {
  claim result >= 1

  here = steps_in(lists, picks.size, next)
  last = picks.last() else return here
  here + steps_after(lists, picks[..picks.size - 1], last + 1)
}

proof fn empty_list_ends_all(lists: [Ways], twins: [Int?], chosen: Ways, next: Int) {
  require any k in chosen.size..lists.size { lists[k].size == 0 }
  decreases (max(lists.size - chosen.size, 0), max((lists.get(chosen.size) else []).size - next, 0))

  claim completions(lists, twins, chosen, next).size == 0

  if lists[chosen.size].get(next) is some(more) {
    empty_list_ends_all(lists, twins, chosen, next + 1)
    empty_list_ends_all(lists, twins, chosen + [more], 0)
  }
}

internal proof fn combinations_are_inside(lists: [Ways], twins: [Int?], size: Int) {
  require every ways in lists { are_inside(ways, size) }

  claim are_inside(combinations(lists, twins), size)

  completions_are_inside(lists, twins, [], 0, size)
}

proof fn completions_are_inside(lists: [Ways], twins: [Int?], chosen: Ways, next: Int, size: Int) {
  require every ways in lists { are_inside(ways, size) }, is_inside(joined(chosen), size)
  decreases (max(lists.size - chosen.size, 0), max((lists.get(chosen.size) else []).size - next, 0))

  claim are_inside(completions(lists, twins, chosen, next), size)

  if lists.get(chosen.size) is some(ways) and ways.get(next) is some(more) {
    completions_are_inside(lists, twins, chosen, next + 1, size)
    completions_are_inside(lists, twins, chosen + [more], 0, size)
  }
}

internal spec fn are_among(few: Ways, many: Ways) -> Bool {
  every way in few { many.has(way) }
}

// Adding ways to the lists loses no combination.
internal proof fn combinations_grow(few: [Ways], many: [Ways], twins: [Int?]) {
  require few.size == many.size, every k, ways in few { are_among(ways, many[k]) }

  claim are_among(combinations(few, twins), combinations(many, twins))

  completions_grow(few, many, twins, [], 0)
}

proof fn completions_grow(few: [Ways], many: [Ways], twins: [Int?], chosen: Ways, next: Int) {
  require few.size == many.size, every k, ways in few { are_among(ways, many[k]) }
  decreases (max(few.size - chosen.size, 0), max((few.get(chosen.size) else []).size - next, 0))

  claim are_among(completions(few, twins, chosen, next), completions(many, twins, chosen, 0))

  if few.get(chosen.size) is some(ways) and ways.get(next) is some(more) {
    completions_grow(few, many, twins, chosen, next + 1)
    completions_grow(few, many, twins, chosen + [more], 0)
    if can_follow(chosen, twins, more) and many[chosen.size].find(more) is some(index) {
      each_way_is_tried(many, twins, chosen, 0, index)
    }
  }
}

proof fn each_way_is_tried(lists: [Ways], twins: [Int?], chosen: Ways, next: Int, index: Int) {
  require chosen.size < lists.size, 0 <= next <= index < lists[chosen.size].size
  require can_follow(chosen, twins, lists[chosen.size][index])
  decreases index - next

  claim are_among(
    completions(lists, twins, chosen + [lists[chosen.size][index]], 0),
    completions(lists, twins, chosen, next),
  )

  if next < index { each_way_is_tried(lists, twins, chosen, next + 1, index) }
}

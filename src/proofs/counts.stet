// How each step of the search changes the numbers that are moved and that have no place.
part of moves

proof fn saves_one(before: [Airing?], after: [Airing?], saved: Size, other: Size) {
  require before.size == after.size, max(saved, other) < before.size
  require before[saved] is none, after[saved] is not none
  require other == saved or (before[other] is not none and after[other] is not none)
  require every at in 0..before.size { at == saved or at == other or after[at] == before[at] }
  claim rules.count_moved(before, after) <= 1
  claim rules.count_unplaced(after) == rules.count_unplaced(before) - 1
}

proof fn savings_add_up(first: [Airing?], second: [Airing?], third: [Airing?]) {
  require rules.moves_only_to_save(first, second), rules.moves_only_to_save(second, third)
  claim rules.moves_only_to_save(first, third)

  moves_add_up(first, second, third, first.size)
}

proof fn moves_add_up(first: [Airing?], second: [Airing?], third: [Airing?], size: Int) {
  require first.size == second.size, second.size == third.size
  claim range_list(0, size).count(at => rules.has_moved(first, third, at))
    <= range_list(0, size).count(at => rules.has_moved(first, second, at))
      + range_list(0, size).count(at => rules.has_moved(second, third, at))

  if size > 0 { moves_add_up(first, second, third, size - 1) }
}

// Commercials have only gained places, or gone back to where they were at `start`.
proof fn settling_is_no_loss(start: [Airing?], before: [Airing?], after: [Airing?]) {
  require start.size == before.size, before.size == after.size
  require every at in 0..start.size {
    before[at] is none
      or after[at] == before[at]
      or (after[at] is not none and after[at] == start[at])
  }

  claim rules.count_unplaced(after) <= rules.count_unplaced(before)
  claim rules.count_moved(start, after) <= rules.count_moved(start, before)
  claim every at in 0..start.size {
    if rules.has_moved(start, before, at) and after[at] == start[at] {
      rules.count_moved(start, after) < rules.count_moved(start, before)
    }
  }
}

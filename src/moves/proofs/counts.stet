// How each step of the search changes the numbers that are moved and that have no place.
import ../../places { Airing }
import ../../rules

pub proof fn saves_one(
  homes: [Airing?],
  before: [Airing?],
  after: [Airing?],
  saved: Size,
  other: Size,
) {
  require before.size == after.size, max(saved, other) < before.size
  require before[saved] is none, after[saved] is not none
  require other == saved or (before[other] is not none and after[other] is not none)
  require every at in 0..before.size { at == saved or at == other or after[at] == before[at] }
  claim rules.count_moved(homes, before, after) <= 1
  claim rules.count_unplaced(after) == rules.count_unplaced(before) - 1
}

pub proof fn savings_add_up(
  homes: [Airing?],
  first: [Airing?],
  second: [Airing?],
  third: [Airing?],
) {
  require rules.moves_only_to_save(homes, first, second),
    rules.moves_only_to_save(homes, second, third)
  claim rules.moves_only_to_save(homes, first, third)

  moves_add_up(homes, first, second, third, first.size)
}

proof fn moves_add_up(
  homes: [Airing?],
  first: [Airing?],
  second: [Airing?],
  third: [Airing?],
  size: Int,
) {
  require first.size == second.size, second.size == third.size
  require every at in 0..first.size { first[at] is none or second[at] is not none }
  claim range_list(0, size).count(at => rules.has_moved(homes, first, third, at))
    <= range_list(0, size).count(at => rules.has_moved(homes, first, second, at))
      + range_list(0, size).count(at => rules.has_moved(homes, second, third, at))

  if size > 0 { moves_add_up(homes, first, second, third, size - 1) }
}

// Commercials have only gained places, or gone home.
pub proof fn settling_is_no_loss(
  homes: [Airing?],
  start: [Airing?],
  before: [Airing?],
  after: [Airing?],
) {
  require homes.size == start.size, start.size == before.size, before.size == after.size
  require every at in 0..start.size {
    before[at] is none
      or after[at] == before[at]
      or (after[at] is not none and after[at] == homes[at])
  }

  claim rules.count_unplaced(after) <= rules.count_unplaced(before)
  claim rules.count_moved(homes, start, after) <= rules.count_moved(homes, start, before)
  claim every at in 0..start.size {
    if rules.has_moved(homes, start, before, at)
        and homes[at] is not none
        and after[at] == homes[at] {
      rules.count_moved(homes, start, after) < rules.count_moved(homes, start, before)
    }
  }
}

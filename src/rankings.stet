// Orders items from farthest to nearest.

import ./distances { Distance }
import ./exact { headings_are_ordered }
import ./measure { Mark, Ruler, marks_keep_order }

// Whether this lists each index once, with the greater distances first, and ties in rising order.
internal spec fn is_ranking(ranking: [Size], distances: [Distance]) -> Bool {
  ranking.size == distances.size
    and (every at in ranking { at < distances.size })
    and (every at in 0..distances.size { ranking.has(at) })
    and every late in 0..ranking.size {
      every early in 0..late { ranks_before(distances, ranking[early], ranking[late]) }
    }
}

spec fn ranks_before(distances: [Distance], first: Int, second: Int) -> Bool {
  require 0 <= first < distances.size, 0 <= second < distances.size

  distances[first].exceeds(distances[second])
    or (not distances[second].exceeds(distances[first]) and first < second)
}

// Whether each item's distance is the one that its position's mark stands for.
internal spec fn are_marked(
  distances: [Distance],
  ruler: Ruler,
  marks: [Mark],
  of_item: [Size],
) -> Bool {
  distances.size == of_item.size and every at, index in of_item {
    index < marks.size and ruler.stands_for(marks[index], distances[at])
  }
}

// Returns the items' indexes, given each position's mark and each item's position. Comparing marks
// takes big integers, so that's only done for the positions.
internal fn farthest_first(ruler: Ruler, marks: [Mark], of_item: [Size]) -> List<Size> {
  proved require are_comparable(ruler, marks), every index in of_item { index < marks.size }
  claim every distances: List<Distance> {
    if are_marked(distances, ruler, marks, of_item) { is_ranking(result, distances) }
  }

  farther = count_farther(ruler, marks)
  var indexes = List.filled_by(of_item.size, at => Size(at))
  indexes.sort_by_int(at => farther[of_item[at]])
  prove every distances: List<Distance> {
    if are_marked(distances, ruler, marks, of_item) { is_ranking(indexes, distances) }
  } by {
    prove every i, first in of_item {
      every j, second in of_item {
        (farther[first] < farther[second]) == distances[i].exceeds(distances[j])
      }
    } by {
      marks_keep_order(ruler, (marks[second], marks[first]), (distances[j], distances[i]))
    }
  }

  indexes
}

// Returns, for each mark, how many of the others are farther.
fn count_farther(ruler: Ruler, marks: [Mark]) -> List<Int> {
  proved require are_comparable(ruler, marks)
  claim result.size == marks.size
  claim every i, first in marks {
    every j, second in marks { (result[i] < result[j]) == exceeds(ruler, first, second) }
  }

  falling = sorted_falling(ruler, marks)
  counts = marks.map(own => count_exceeding(ruler, falling, own))
  prove every i, first in marks {
    every j, second in marks { (counts[i] < counts[j]) == exceeds(ruler, first, second) }
  } by {
    counts_keep_order(ruler, falling, first, second, counts[i], counts[j])
  }

  counts
}

fn sorted_falling(ruler: Ruler, marks: [Mark]) -> List<Mark> {
  proved require are_comparable(ruler, marks)
  claim is_falling(ruler, result) and are_comparable(ruler, result)
  claim every mark in marks { result.has(mark) }

  var falling = copy marks
  falling.sort_with((a, b) => ruler.is_before(b, a))

  // The sort's own claim would need a proof that no product is too large for memory.
  if not is_in_order(ruler, falling) { panic("an exact sort leaves the distances in order") }
  falling
}

fn is_in_order(ruler: Ruler, marks: [Mark]) -> Bool {
  proved require are_comparable(ruler, marks)
  claim if result { is_falling(ruler, marks) }

  for at in 1..marks.size {
    if ruler.is_before(marks[at - 1], marks[at]) { return false }
    prove not exceeds(ruler, marks[at], marks[at - 1])
  }

  true
}

fn count_exceeding(ruler: Ruler, falling: [Mark], own: Mark) -> Int {
  proved require is_falling(ruler, falling),
    are_comparable(ruler, falling),
    ruler.slope(own).is_up()
  claim splits_at(ruler, falling, own, result)

  count = falling.partition_point(other => ruler.is_before(own, other))
  prove count == 0 or exceeds(ruler, falling[count - 1], own)
  prove count == falling.size or not exceeds(ruler, falling[count], own)
  count
}

spec fn exceeds(ruler: Ruler, first: Mark, second: Mark) -> Bool {
  opaque

  ruler.slope(second).precedes(ruler.slope(first))
}

internal spec fn are_comparable(ruler: Ruler, marks: [Mark]) -> Bool {
  every mark in marks { ruler.slope(mark).is_up() }
}

spec fn is_falling(ruler: Ruler, marks: [Mark]) -> Bool {
  every late in 0..marks.size {
    every early in 0..late { not exceeds(ruler, marks[late], marks[early]) }
  }
}

// Whether just the first `count` marks exceed `own`.
spec fn splits_at(ruler: Ruler, falling: [Mark], own: Mark, count: Int) -> Bool {
  0 <= count <= falling.size
    and every at, other in falling { exceeds(ruler, other, own) == (at < count) }
}

proof fn marks_are_ordered(ruler: Ruler, a: Mark, b: Mark, c: Mark) {
  about exceeds(ruler, a, c), exceeds(ruler, b, c)
  claim not (exceeds(ruler, a, c) and exceeds(ruler, c, a))
  claim if ruler.slope(a).is_up()
      and ruler.slope(b).is_up()
      and ruler.slope(c).is_up()
      and exceeds(ruler, a, c) {
    exceeds(ruler, a, b) or exceeds(ruler, b, c)
  } by {
    headings_are_ordered(ruler.slope(c), ruler.slope(b), ruler.slope(a))
  }
}

proof fn counts_keep_order(
  ruler: Ruler,
  falling: [Mark],
  first: Mark,
  second: Mark,
  first_count: Int,
  second_count: Int,
) {
  require are_comparable(ruler, falling), falling.has(first), falling.has(second)
  require splits_at(ruler, falling, first, first_count),
    splits_at(ruler, falling, second, second_count)
  claim (first_count < second_count) == exceeds(ruler, first, second)
}

// Orders items from farthest to nearest.

import ./distances { Distance, distances_are_ordered }

// Whether this lists each index once, with the greater distances first, and ties in rising order.
internal spec fn is_ranking(ranking: [Size], distances: [Distance]) -> Bool {
  ranking.size == distances.size
    and (every at in ranking { at < distances.size })
    and (every at in 0..distances.size { ranking.has(at) })
    and every late in 0..ranking.size {
      every early in 0..late { ranks_before(distances, ranking[early], ranking[late]) }
    }
}

spec fn ranks_before(distances: [Distance], first: Int, second: Int) -> Bool {
  require 0 <= first < distances.size, 0 <= second < distances.size

  distances[first].exceeds(distances[second])
    or (not distances[second].exceeds(distances[first]) and first < second)
}

// Returns the items' indexes, given each position's distance and each item's position. Comparing
// distances takes big integers, so that's only done for the positions.
internal fn farthest_first(distances: [Distance], of_item: [Size]) -> List<Size> {
  proved require every index in of_item { index < distances.size }
  claim is_ranking(result, of_item.map(index => distances[index]))

  farther = count_farther(distances)
  var indexes = List.filled_by(of_item.size, at => Size(at))
  indexes.sort_by_int(at => farther[of_item[at]])
  indexes
}

// Returns, for each distance, how many of the others exceed it.
fn count_farther(distances: [Distance]) -> List<Int> {
  claim result.size == distances.size
  claim every i, first in distances {
    every j, second in distances { (result[i] < result[j]) == first.exceeds(second) }
  }

  falling = sorted_falling(distances)
  counts = distances.map(own => count_exceeding(falling, own))
  prove every i, first in distances {
    every j, second in distances { (counts[i] < counts[j]) == first.exceeds(second) }
  } by {
    counts_keep_order(falling, first, second, counts[i], counts[j])
  }

  counts
}

fn sorted_falling(distances: [Distance]) -> List<Distance> {
  claim is_falling(result)
  claim every distance in distances { result.has(distance) }

  var falling = copy distances
  falling.sort_with((a, b) => a.compare(b) > 0)

  // The sort's own claim would need a proof that no product is too large for memory.
  for at, next in falling {
    if at > 0 and next.compare(falling[at - 1]) > 0 {
      panic("an exact sort leaves the distances in order")
    }
  }

  falling
}

fn count_exceeding(falling: [Distance], own: Distance) -> Int {
  proved require is_falling(falling)
  claim splits_at(falling, own, result)

  count = falling.partition_point(other => other.compare(own) > 0)
  prove count == 0 or falling[count - 1].exceeds(own)
  prove count == falling.size or not falling[count].exceeds(own)
  count
}

spec fn is_falling(distances: [Distance]) -> Bool {
  every late in 0..distances.size {
    every early in 0..late { not distances[late].exceeds(distances[early]) }
  }
}

// Whether just the first `count` distances exceed `own`.
spec fn splits_at(falling: [Distance], own: Distance, count: Int) -> Bool {
  0 <= count <= falling.size and every at, other in falling { other.exceeds(own) == (at < count) }
}

proof fn counts_keep_order(
  falling: [Distance],
  first: Distance,
  second: Distance,
  first_count: Int,
  second_count: Int,
) {
  require falling.has(first),
    splits_at(falling, first, first_count),
    splits_at(falling, second, second_count)
  claim (first_count < second_count) == first.exceeds(second)
}

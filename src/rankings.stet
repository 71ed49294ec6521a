// Orders items from farthest to nearest.

import ./distances { Distance }

// Returns the items' indexes, given each position's distance and each item's position. Comparing
// distances takes big integers, so that's only done for the positions.
internal fn farthest_first(distances: [Distance], of_item: [Size]) -> List<Size> {
  farther = count_farther(distances)
  var indexes = List.filled_by(of_item.size, at => Size(at))
  indexes.sort_by_int(at => farther[of_item[at]])
  indexes
}

// Returns, for each distance, how many of the others exceed it.
fn count_farther(distances: [Distance]) -> List<Int> {
  var falling = copy distances
  falling.sort_with((a, b) => a.compare(b) > 0)
  distances.map(own => falling.partition_point(other => other.compare(own) > 0))
}

// A stack of nested polygons, in which cutting one also cuts all those after it.
//
// Uneven repeats make a great many levels that each differ from the one before by an edge or two.
// So only some layers keep a whole polygon, and the rest keep just the edges that they add. Most
// edges are later made needless by others, so the stack is tidied whenever enough have piled up.

import ./edges { Edge }
import ./exact { Place }
import ./polygons { Polygon }
import ./rings { is_inside }

// What's intersected with one of the stack's polygons to make the next.
internal type Layer = whole(Polygon) | partial(Partial)

// `sieve` is the index of an earlier, whole layer. An edge that doesn't cut that one isn't kept.
internal data Partial { edges: List<Edge>, sieve: Size }

// `allowance` is how many more edges the partial layers may gain before they're tidied.
internal type Stack { layers: List<Layer>, allowance: Int }
  claim @layers.size == 0 or @layers[0] is :whole(_)

// Chooses which layers are whole, and which of those are sieves, during one pass down the stack.
data Spacing {
  // How many edges the layers have added since the last whole one.
  since_whole: Int = 0,

  // The latest sieve's index. The next has to be more than `sieve_gap` layers after it.
  sieve: Size = 0,
  sieve_gap: Size,
}

// More sieves would each fit more tightly, but wouldn't stay in the cache.
const max_sieves = 256

// So few edges take well under a megabyte, and aren't worth the time to tidy.
const least_allowance = 10_000

internal spec fn Stack.height(self) -> Int { @layers.size }

// Whether the polygon at this index holds the place. Those past the end are empty.
internal spec fn Stack.holds(self, at: Int, place: Place) -> Bool {
  are_all_around(@layers, at, place)
}

internal fn Stack.new() -> Stack {
  claim result.height() == 0

  Stack { layers: [], allowance: least_allowance }
}

// Adds the intersection of `polygon` and the last one.
internal fn Stack.push(edit self, take polygon: Polygon) {
  spec top = (old self).height()

  claim @height() == top + 1
  claim every at in 0..top {
    every place: Place { @holds(at, place) == (old self).holds(at, place) }
  }

  claim every place: Place {
    @holds(top, place) == ((old polygon).holds(place) and (top == 0 or @holds(top - 1, place)))
  }

  last = @layers.size - 1
  sieve = if @layers.last() is some(:partial(partial)) { partial.sieve } else { last }
  if @layers.get(sieve) is some(:whole(outer)) and outer.edges == polygon.edges {
    @layers.push(:partial(Partial { edges: [], sieve }))
  } else {
    @layers.push(:whole(polygon))
  }
}

// Cuts off all that's outside `edge`, from the polygon at index `first` onward.
internal fn Stack.clip(edit self, first: Size, edge: Edge) {
  claim every at: Int {
    every place: Place {
      @holds(at, place) == ((old self).holds(at, place) and (at < first or edge.holds(place)))
    }
  }

  if first >= @layers.size or is_sieved_out(@layers, first, edge) { return }

  if @layers[first] is :partial(_) { @allowance -= 1 }
  clip_layer(edit @layers, first, edge)
  if @allowance < 0 { _ = @tidy() }
}

// Returns the layers, and the polygon that each one leaves.
internal fn Stack.finish(take self) -> (List<Layer>, ProofOnly<List<Polygon>>) {
  claim lead_to(result.0, result.1) and (old self).has_polygons(result.1)

  polygons = @tidy()
  (take @layers, polygons)
}

fn is_sieved_out(layers: [Layer], at: Size, edge: Edge) -> Bool {
  claim every last: Int {
    every place: Place {
      if result and last >= at and are_all_around(layers, last, place) { edge.holds(place) }
    }
  }

  layers[at] is :partial(partial)
    and layers[..at][partial.sieve] is :whole(sieve)
    and sieve.is_within(edge)
}

fn clip_layer(edit layers: List<Layer>, at: Size, edge: Edge) {
  claim layers.size == 0 or (layers[0] is :whole(_)) == ((old layers)[0] is :whole(_))
  claim every last: Int {
    every place: Place {
      are_all_around(layers, last, place)
        == (are_all_around(old layers, last, place) and (last < at or edge.holds(place)))
    }
  }

  // Once a polygon is empty, so are all those after it.
  if not layers[at].clip(edge) { layers.truncate(at) }
}

// Returns false if it's clear that nothing is left.
fn Layer.clip(edit self, edge: Edge) -> Bool {
  claim (self is :whole(_)) == ((old self) is :whole(_))
  claim every place: Place {
    (result and @holds(place)) == ((old self).holds(place) and edge.holds(place))
  }

  match edit self {
    :whole(polygon) => return polygon.clip(edge)
    :partial(partial) => partial.edges.push(edge)
  }

  true
}

// Shrinks the layers and renews the allowance. Returns the polygon that each layer leaves.
fn Stack.tidy(edit self) -> ProofOnly<List<Polygon>> {
  claim lead_to(@layers, result)
  claim (old self).has_polygons(result)
  claim @has_polygons(result) by { layers_leave_polygons(@layers, result, result.size) }

  (needed, polygons) = drop_needless_edges(edit @layers)

  // This keeps the work of tidying in proportion to the edges that are added.
  @allowance = max(needed / 2 + @layers.size, least_allowance)
  polygons
}

// Rebuilds each layer from just the edges that cut the polygon before its own. Returns how many
// edges those are in all, and the polygon that each layer leaves.
fn drop_needless_edges(edit layers: List<Layer>) -> (Int, ProofOnly<List<Polygon>>) {
  proved require layers.size == 0 or layers[0] is :whole(_)
  claim lead_to(layers, result.1) and are_all_left_by(result.1, old layers)

  [:whole(first), ..] = layers else return (0, proof_only([]))
  var polygon = copy first, needed = 0, spacing = Spacing { sieve_gap: layers.size / max_sieves }
  spec var polygons: List<Polygon> = [polygon]
  for at in 1..layers.size {
    invariant polygons.size == at and identical(polygons[at - 1], polygon)
    invariant lead_to(layers[..at], polygons) and are_left_by(polygons, old layers)

    proof one_more_layer(old layers, at)
    edges = narrow(edit polygon, layers[at]) else {
      layers.truncate(at)
      break
    }

    needed += edges.size
    layers[at] = spacing.next_layer(at, polygon, edges)
    spec polygons = polygons + [polygon]
  }

  (needed, proof_only(polygons))
}

// Returns the layer at index `at`, whose edges cut the polygon before it down to this one.
fn Spacing.next_layer(edit self, at: Size, polygon: Polygon, take edges: List<Edge>) -> Layer {
  claim match result {
    :whole(own) => identical(own, polygon)
    :partial(partial) => partial.edges == old edges
  }

  @since_whole += edges.size
  if not @is_whole_due(polygon, edges) { return :partial(Partial { edges, sieve: @sieve }) }

  @since_whole = 0
  if at - @sieve > @sieve_gap { @sieve = at }
  :whole(polygon)
}

// The whole layers hold at most twice as many edges as are needed in all. A layer's own edges count
// double, so that one that brings half of its outline is always whole.
fn Spacing.is_whole_due(self, polygon: Polygon, edges: [Edge]) -> Bool {
  @since_whole + edges.size >= polygon.edges.size
}

// Intersects the polygon with a layer. Returns those of the layer's edges that cut it, or none if
// nothing is left.
fn narrow(edit polygon: Polygon, layer: Layer) -> List<Edge>? {
  claim every place: Place {
    (result is not none and polygon.holds(place))
      == ((old polygon).holds(place) and layer.holds(place))
  }

  claim if result is some(edges) { is_cut_by(polygon, old polygon, edges) }

  edges = layer.edges().filter(edge => not polygon.is_within(edge))
  is_any_left = match layer {
    :partial(_) => polygon.intersect(edges)

    // A cut is slower than a test, and few of the outer polygon's edges cut a whole layer. So the
    // two swap roles.
    :whole(own) => {
      outer = replace(edit polygon, own)
      polygon.intersect(outer.edges)
    }
  }

  if is_any_left { edges } else { none }
}

fn Layer.edges(self) -> [Edge] {
  match self {
    :whole(polygon) => polygon.edges
    :partial(partial) => partial.edges
  }
}

// The claims above are written in terms of these definitions, which are never compiled.

spec fn Layer.holds(self, place: Place) -> Bool {
  opaque

  is_inside(@edges(), place)
}

// Whether each layer up to index `last` holds the place.
spec fn are_all_around(layers: [Layer], last: Int, place: Place) -> Bool {
  opaque

  0 <= last < layers.size and every at in 0..last + 1 { layers[at].holds(place) }
}

internal spec fn Stack.has_polygons(self, polygons: [Polygon]) -> Bool {
  are_all_left_by(polygons, @layers)
}

// Whether these are the layers' polygons, and any after them are empty.
spec fn are_all_left_by(polygons: [Polygon], layers: [Layer]) -> Bool {
  are_left_by(polygons, layers) and every at: Int {
    every place: Place {
      if are_all_around(layers, at, place) { 0 <= at < polygons.size }
    }
  }
}

spec fn are_left_by(polygons: [Polygon], layers: [Layer]) -> Bool {
  every at, polygon in polygons {
    every place: Place { polygon.holds(place) == are_all_around(layers, at, place) }
  }
}

// Whether each layer makes its polygon from the one before, and a whole one is that polygon.
internal spec fn lead_to(layers: [Layer], polygons: [Polygon]) -> Bool {
  layers.size == polygons.size and every at, layer in layers {
    (if layer is :whole(polygon) { identical(polygon, polygons[at]) } else { at > 0 })
      and (at == 0 or is_cut_by(polygons[at], polygons[at - 1], layer.edges()))
  }
}

internal spec fn is_cut_by(inner: Polygon, outer: Polygon, edges: [Edge]) -> Bool {
  opaque

  every place: Place {
    inner.holds(place) == (outer.holds(place) and is_inside(edges, place))
  }
}

proof fn one_more_layer(layers: [Layer], at: Int) {
  require 0 <= at < layers.size
  claim every place: Place {
    are_all_around(layers, at, place)
      == (layers[at].holds(place) and (at == 0 or are_all_around(layers, at - 1, place)))
  }
}

proof fn layers_leave_polygons(layers: [Layer], polygons: [Polygon], count: Int) {
  require lead_to(layers, polygons), 0 <= count <= polygons.size
  claim are_left_by(polygons[..count], layers)
  decreases count

  if count > 0 { layers_leave_polygons(layers, polygons, count - 1) }
}

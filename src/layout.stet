// The geometry of a tube sheet: where tubes are, and which of them border each other.
import json { Json }

pub const max_tubes = 100_000

pub type Ordinal = Int where 1 <= it <= 10_000

// A tube has the same row and position at both ends, though the outlet is seen as a mirror image.
pub data Place { row: Ordinal, position: Ordinal }
pub Place is Ordered, Json

pub type Places = List<Place> where it.size <= max_tubes

// In the two triangular patterns, every other row sits half a tube toward the higher positions.
pub type Pattern = square | even_rows_shifted | odd_rows_shifted
pub Pattern is Json

// How far a tube is along its row, in half tubes.
spec fn Pattern.offset(self, place: Place) -> Int {
  2 * place.position + match self {
    :square => 0
    :even_rows_shifted => 1 - place.row % 2
    :odd_rows_shifted => place.row % 2
  }
}

// Two places border each other if they're at most a row apart and at most a tube apart.
pub spec fn Pattern.borders(self, a: Place, b: Place) -> Bool {
  a != b and -1 <= a.row - b.row <= 1 and -2 <= @offset(a) - @offset(b) <= 2
}

// The first and last positions that a tube borders in the rows beside it, relative to its own.
table reach(pattern: Pattern, is_even_row: Bool) -> (Int, Int) {
  :square            | _     => (-1, 1)
  :even_rows_shifted | true  => (0, 1)
  :even_rows_shifted | false => (-1, 0)
  :odd_rows_shifted  | true  => (-1, 0)
  :odd_rows_shifted  | false => (0, 1)
}

// Returns the places around one, whether or not they have tubes.
pub fn Pattern.around(self, place: Place) -> List<Place> {
  claim every other: Place { result.has(other) == @borders(place, other) }

  Place { row, position } = place
  (left, right) = reach(self, row % 2 == 0)
  along(row, position - 1, position - 1)
    + along(row, position + 1, position + 1)
    + along(row - 1, position + left, position + right)
    + along(row + 1, position + left, position + right)
}

// Returns a row's places from `first` through `last`, apart from any that can't be numbered.
fn along(row: Int, first: Int, last: Int) -> List<Place> {
  claim every place: Place {
    result.has(place) == (place.row == row and first <= place.position <= last)
  }

  var places = List<Place>()
  valid_row = Ordinal.of(row) else return places
  for at in first..last + 1 {
    if Ordinal.of(at) is some(position) { places.push(Place { row: valid_row, position }) }
  }

  places
}

// Each place after the first borders one that comes before it.
pub spec fn Pattern.is_chain(self, group: [Place]) -> Bool {
  every i in 1..group.size {
    any j in 0..i { @borders(group[j], group[i]) }
  }
}

// However a group is split in two, the parts border each other.
pub spec fn Pattern.is_connected(self, group: [Place]) -> Bool {
  every part: List<Place> {
    if (any place in group { part.has(place) }) and (any place in group { not part.has(place) }) {
      any a in group {
        any b in group { part.has(a) and not part.has(b) and @borders(a, b) }
      }
    }
  }
}

pub proof fn chain_is_connected(pattern: Pattern, chain: [Place], group: [Place]) {
  require pattern.is_chain(chain), every place: Place { group.has(place) == chain.has(place) }
  claim pattern.is_connected(group)

  prove every part: List<Place> {
    if not (any a in group {
      any b in group { part.has(a) and not part.has(b) and pattern.borders(a, b) }
    }) {
      every place in chain { part.has(place) == part.has(chain[0]) }
    }
  } by {
    stays_on_one_side(pattern, chain, part, chain.size)
  }
}

proof fn stays_on_one_side(pattern: Pattern, chain: [Place], part: [Place], count: Int) {
  require pattern.is_chain(chain), 0 <= count <= chain.size
  require every a in chain {
    every b in chain {
      if pattern.borders(a, b) { part.has(a) == part.has(b) }
    }
  }

  claim every i in 0..count { part.has(chain[i]) == part.has(chain[0]) }

  if count > 0 { stays_on_one_side(pattern, chain, part, count - 1) }
}

// Returns `start` and the places that can be reached from it through ones that `joins` accepts,
// nearest first.
pub fn Pattern.spread(
  self,
  start: Place,
  joins: readonly fn(Place) -> Bool,
  limit: Int = Int.max_value(),
) -> List<Place> {
  require limit >= 1
  claim 1 <= result.size <= limit and result[0] == start
  claim every place in result { place == start or joins(place) }
  claim @is_chain(result) and result.all_distinct(place => place)
  claim if result.size < limit {
    every place in result {
      every near: Place {
        if @borders(place, near) and joins(near) { result.has(near) }
      }
    }
  }

  var reached: List<Place> = [start], seen = Set.of([start]), done = 0
  while done < reached.size {
    invariant @is_chain(reached) and reached.all_distinct(place => place)
    invariant every place: Place { seen.has(place) == reached.has(place) }
    invariant every i in 0..done {
      every near: Place {
        if @borders(reached[i], near) and joins(near) { seen.has(near) }
      }
    }

    neighbors = @around(reached[done])
    for at, next in neighbors {
      invariant @is_chain(reached) and reached.all_distinct(place => place)
      invariant every place: Place { seen.has(place) == reached.has(place) }
      invariant every near in neighbors[..at] {
        if joins(near) { seen.has(near) }
      }

      if reached.size == limit { return reached }
      if not seen.has(next) and joins(next) {
        seen.add(next)
        reached.push(next)
      }
    }

    done += 1
  }

  reached
}

pub spec fn Pattern.is_on_border(self, group: [Place], near: Place) -> Bool {
  not group.has(near) and any place in group { @borders(place, near) }
}

// Returns the places outside a group that border it, once each.
pub fn Pattern.border(self, group: [Place]) -> List<Place> {
  claim every near: Place { result.has(near) == @is_on_border(group, near) }

  inside = Set.of(group)
  var outside = Set<Place>()
  for done, place in group {
    invariant every near: Place {
      outside.has(near) == (not group.has(near) and any i in 0..done { @borders(group[i], near) })
    }

    outside.extend(@around(place).filter(near => not inside.has(near)))
  }

  outside.keys()
}

// An unbroken stretch of tubes in a row. A row that has a gap in it takes several.
pub data Span is Json { row: Ordinal, first: Ordinal, last: Ordinal }
  where first <= last, "can't have `first` after `last`"

pub type BadLayout = no_tubes | too_many_tubes | overlapping_spans

pub spec fn covers(spans: [Span], place: Place) -> Bool {
  any span in spans {
    span.row == place.row and span.first <= place.position <= span.last
  }
}

pub fn places_in(spans: [Span]) -> Set<Place> {
  claim if succeeds {
    every place: Place { result.has(place) == covers(spans, place) }
  }

  if spans.is_empty() { fail BadLayout.no_tubes }
  if spans.sum(span => span.last - span.first + 1) > max_tubes { fail BadLayout.too_many_tubes }

  var places = Set<Place>()
  for span in spans {
    for place in along(span.row, span.first, span.last) {
      if places.has(place) { fail BadLayout.overlapping_spans }
      places.add(place)
    }
  }

  places
}

// Files things by where they are, to find those that reach some place without looking at the rest.

import ./bounds { Bounds }
import ./positions { are_below }
import ./tree { Search, Tree, branching }

// Where a thing is, and how far it reaches. A lamp's home is a point, and its reach is its light.
pub data Site { home: Bounds, reach: Bounds }

fn join(a: Site, b: Site) -> Site {
  Site { home: a.home.join(b.home), reach: a.reach.join(b.reach) }
}

// A thing's number is its position among the sites. The tree has those in `numbers`, in that order.
pub type Atlas { sites: List<Site>, numbers: List<Size>, tree: Tree<Site> }
  claim @tree.size == @numbers.size and are_below(@numbers, @sites.size)

// Every thing's number is below this.
pub spec fn Atlas.limit(self) -> Int { @sites.size }

pub fn Atlas.new(take sites: List<Site>) -> Atlas {
  claim result.limit() == sites.size

  Atlas.among(sites, List.filled_by(sites.size, number => number))
}

// Returns an atlas without some of the things. The rest keep their numbers.
pub fn Atlas.without(self, is_gone: [Bool]) -> Atlas {
  proved require is_gone.size == @limit()
  claim result.limit() == @limit()

  Atlas.among(copy @sites, @numbers.filter(number => not is_gone[number]))
}

// How many things it has.
pub fn Atlas.size(self) -> Size { @numbers.size }

// Files just the chosen things, which keep their numbers.
pub fn Atlas.among(take sites: List<Site>, chosen: [Size]) -> Atlas {
  proved require are_below(chosen, sites.size)
  claim result.limit() == sites.size

  numbers = neighbors_together(chosen.map(number => sites[number].home)).map(at => chosen[at])
  tree = Tree.new(numbers.map(number => sites[number]), join)
  Atlas { sites, numbers, tree }
}

// Files things that reach no farther than their homes.
pub fn Atlas.of(places: [Bounds]) -> Atlas {
  claim result.limit() == places.size

  Atlas.new(places.map(place => Site { home: place, reach: place }))
}

// Returns the places' positions, in an order that keeps each of a tree's runs close together. To do
// that, it sorts each run along its longer side, before it goes on to that run's parts.
pub fn neighbors_together(places: [Bounds]) -> List<Size> {
  claim are_below(result, places.size)

  var numbers: List<Size> = List.filled_by(places.size, number => number)
  var length = 1
  while length < places.size { length *= branching }
  while length > branching {
    for first in 0..places.size by length {
      sort_lengthwise(edit numbers[first..min(first + length, places.size)], places)
    }

    length /= branching
  }

  numbers
}

fn sort_lengthwise(edit numbers: [Size], places: [Bounds]) {
  proved require are_below(numbers, places.size)

  var all = places[numbers.first() else return]
  for number in numbers { all = all.join(places[number]) }
  is_wide = all.right - all.left > all.top - all.bottom
  numbers.sort_by_int(number => {
    place = places[number]
    if is_wide { place.left + place.right } else { place.bottom + place.top }
  })
}

// Returns the things whose reach passes the test, in order. It has to pass any larger reach too.
pub fn Atlas.find(self, test: fn(Bounds) -> Bool) -> List<Size> {
  claim are_below(result, @limit())

  var found = @tree.find(site => test(site.reach)).map(at => @numbers[at])
  found.sort()
  found
}

pub type Nearby { atlas: read Atlas, search: Search<Site> }
  claim @search.size() == @atlas.numbers.size

pub spec fn Nearby.limit(self) -> Int { @atlas.limit() }

pub fn Atlas.nearby(self) -> Nearby {
  claim result.limit() == @limit()

  Nearby { atlas: self, search: @tree.search() }
}

// Returns the number of the nearest thing that's left, as `Search.next` does.
pub fn Nearby.next(edit self, distance_of: fn(Site) -> Int?) -> Size? {
  claim @limit() == (old self).limit()
  claim if result is some(number) { number < @limit() }

  @atlas.numbers[try @search.next(distance_of)]
}

import random { Rng }

fn any_bounds(edit rng: Rng, most: Int) -> Bounds {
  (left, bottom) = (rng.between(-50, 50), rng.between(-50, 50))
  Bounds { left, bottom, right: left + rng.below(most), top: bottom + rng.below(most) }
}

test "a search finds just the things that reach a place, each once and nearest first" (seed: u32) {
  var rng = random.new(seed)
  sites = List.filled_by(each(0, 1, 2, 5, rng.below(150)), _ => Site {
    home: any_bounds(edit rng, 3),
    reach: any_bounds(edit rng, 60),
  })

  (atlas, place) = (Atlas.new(sites), any_bounds(edit rng, 20))
  var nearby = atlas.nearby(), found = List<Size>()
  while nearby.next(site => if site.reach.meets(place) { site.home.distance(place) } else { none })
      is some(number) {
    found.push(number)
  }

  expect found.map(number => sites[number].home.distance(place)).is_sorted()
  expect found.sorted() == atlas.find(reach => reach.meets(place))
  expect found.sorted() == List
    .filled_by(sites.size, number => number)
    .filter(number => sites[number].reach.meets(place))
}

test "things keep their numbers when others are taken out" (seed: u32) {
  var rng = random.new(seed)
  places = List.filled_by(rng.below(150), _ => any_bounds(edit rng, 20))
  (atlas, place) = (Atlas.of(places), any_bounds(edit rng, 60))
  expect atlas.without(List.filled_by(places.size, number => number % 3 != 1))
      .find(reach => reach.meets(place))
    == atlas.find(reach => reach.meets(place)).filter(number => number % 3 == 1)
}

// Small floors of the kinds that the programs in bench/ light in full size.
import /bench/layouts { corridor, huts, round_car_park, square_hall }
import ./helpers { at }
import ./lit_scenes { areas, left_off, outlines }

test "two of sixteen optional lamps light a hall with one pillar, wherever it is" {
  shift = each(0, 1_000_000_000_000 - 12000)
  hall = square_hall(1).moved(point => at(point.x + shift, point.y + shift)).all_optional()
  expect left_off(hall) == [0, 1, 3, 4, 5, 6, 7, 9, 10, 11, 12, 13, 14, 15]
  (low, high) = (shift + 6000, shift + 6400)
  expect outlines(hall) == ["[({low}, {low}), ({high}, {low}), ({high}, {high}), ({low}, {high})]"]

  lighting = hall.lighting()
  expect lighting.lit_alone[each(2, 8)].area == 4720000.0 and lighting.dark_area == 160000.0
}

test "four lamps around a round pillar leave just the pillar dark" {
  car_park = round_car_park(1)
  expect car_park.lighting().dark_patches.map(patch => patch.outline.size) == [32]
  expect outlines(car_park)[0].starts_with("[(6000, 5700), (6059, 5706), ")
  expect areas(car_park) == [143719300.0, 280700.0, 0.0, 0.0, 0.0, 0.0]
}

test "one optional lamp lights a short corridor" {
  floor = corridor(3).all_optional()
  expect left_off(floor) == [5, 8] and outlines(floor).is_empty()
  expect areas(floor)[..5] == [144000000.0, 0.0, 6400000.0, 6400000.0, 16320000.0]
}

test "each closed hut is a hole in the one patch" {
  floor = huts(2)
  expect areas(floor) == [28000000.0, 53000000.0, 7000000.0, 7000000.0, 7000000.0, 7000000.0]
  expect outlines(floor) == ["[(0, 0), (9000, 0), (9000, 9000), (0, 9000)]"]
  expect floor.lighting().dark_patches.map(patch => (patch.holes.size, patch.area))
    == [(4, 53000000.0)]
}

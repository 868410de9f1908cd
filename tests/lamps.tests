import random
import visibility { LampError, LampName, WallName }
import /bench/layouts { Layout }
import ./helpers { at, cone, grid }
import ./lit_scenes { back_to_back, labels, lamp, random_lit_scene, screen }

test "a point is lit by the lamps that see it, even at the tip of a shadow" {
  lighting = screen().lighting()
  points = [at(5, 8), at(8, 9), at(5, 7), at(11, 5)]
  expect points.map(point => labels(lighting.lamps_at(point))) == ["AB", "B", "", ""]
}

test "a point where two lamps' light meets is lit by both" {
  expect labels(back_to_back().lighting().lamps_at(at(4, 8))) == "AB"
}

test "with no lamps, no point is lit" {
  expect Layout { lamps: [] }.lighting().lamps_at(at(5, 5)).is_empty()
}

test "the first lamp that's refused is named, with its view's reason" {
  var scene = back_to_back()
  scene.lamps[1].cone = none
  scene.lamps.push(lamp("C", 11, 5))
  expect scene.lighting() fails LampError {
    lamp: LampName { index: 1, label: "B" },
    reason: :viewpoint_on_wall(WallName { index: 0, label: "partition" }),
  }

  _ = scene.lamps.remove(1)
  expect scene.lighting() fails LampError {
    lamp: LampName { index: 1, label: "C" },
    reason: :viewpoint_not_inside_room,
  }

  scene.lamps[0].cone = cone(1, 1, 2, 2)
  expect scene.lighting() fails LampError {
    lamp: LampName { index: 0, label: "A" },
    reason: :degenerate_cone,
  }
}

test "a refusal prints the lamp and the reason" {
  refusal = LampError { lamp: LampName { index: 2, label: "desk" }, reason: :degenerate_cone }
  expect "{refusal}"
    == "lamp 2 (desk): a cone needs two different directions, and neither can be (0, 0)"
}

test "a point's lamps are those whose views contain it, in order" (seed: u32) {
  var rng = random.new(seed)
  scene = random_lit_scene(edit rng)
  (lighting, views) = (scene.lighting(), scene.views())
  names = List.filled_by(views.size, index => scene.name(index))
  for point in grid(scene.room, 1) {
    expect lighting.lamps_at(point) == names.filter(name => views[name.index].contains(point))
  }
}

// The rules that compare two measurements. Nothing here runs.

part of measure

// Vines of different blocks, or at different places in one block, have no pixel in common.
pub proof fn no_pixel_is_shared(
  a: Scene,
  b: Scene,
  plan_a: Plan,
  plan_b: Plan,
  place_a: Place,
  place_b: Place,
) {
  require a.width == b.width, a.block_ids == b.block_ids
  require a.block != b.block
    or (identical(a, b) and identical(plan_a, plan_b) and place_a != place_b)

  claim every pixel in leaf_pixels(a, plan_a, place_a) {
    not leaf_pixels(b, plan_b, place_b).has(pixel)
  }
}

// Two thermal grids that differ only at soil, at mixed pixels or in other blocks measure the same.
pub proof fn soil_is_ignored(
  scene: Scene,
  a: [F32],
  b: [F32],
  plan: Plan,
  place: Place,
  min_pixels: MinPixels,
) {
  require have_the_same_leaves(scene, a, b)

  claim if measure(scene, a, plan, place, min_pixels) returns from_a {
    if measure(scene, b, plan, place, min_pixels) returns from_b { from_a == from_b }
  }

  measures_the_same(scene, scene, a, b, plan, place, min_pixels)
}

// Says that two thermal grids agree wherever the block is wholly leaf.
pub spec fn have_the_same_leaves(scene: Scene, a: [F32], b: [F32]) -> Bool {
  a.size == scene.red.size and b.size == scene.red.size and every pixel: Pixel {
    if scene.is_in_block(pixel) and scene.is_clear_of_soil(pixel) {
      identical(a[scene.index(pixel)], b[scene.index(pixel)])
    }
  }
}

// Nor do the colors and ids of other blocks matter, past the leaf margin.
pub proof fn measures_the_same(
  a: Scene,
  b: Scene,
  thermal_a: [F32],
  thermal_b: [F32],
  plan: Plan,
  place: Place,
  min_pixels: MinPixels,
) {
  require show_the_same_block(a, b), have_the_same_leaves(a, thermal_a, thermal_b)

  claim if measure(a, thermal_a, plan, place, min_pixels) returns from_a {
    if measure(b, thermal_b, plan, place, min_pixels) returns from_b { from_a == from_b }
  }

  leaves_are_the_same(a, b, plan, place)
  middles_are_the_same(a, b, plan, place)
  if leaf_pixels(a, plan, place) returns pixels {
    prove every pixel in pixels {
      identical(thermal_a[a.index(pixel)], thermal_b[b.index(pixel)])
    }

    prove readings_at(a, thermal_a, pixels) == readings_at(b, thermal_b, pixels)

    inner = pixels.filter(pixel => is_in_middle(plan, plan.center(place), a.center(pixel)))
    prove every pixel in inner {
      identical(thermal_a[a.index(pixel)], thermal_b[b.index(pixel)])
    }

    prove readings_at(a, thermal_a, inner) == readings_at(b, thermal_b, inner)
  }
}

proof fn leaves_are_the_same(a: Scene, b: Scene, plan: Plan, place: Place) {
  require show_the_same_block(a, b)

  claim if leaf_pixels(a, plan, place) returns from_a {
    if leaf_pixels(b, plan, place) returns from_b { from_a == from_b }
  }

  prove every pixel: Pixel {
    is_leaf_of(a, plan, place, pixel) == is_leaf_of(b, plan, place, pixel)
  } by {
    pixel_looks_the_same(a, b, pixel)
  }

  if leaf_pixels(a, plan, place) returns from_a {
    if leaf_pixels(b, plan, place) returns from_b { same_members_sorted(from_a, from_b, is_before) }
  }
}

proof fn middles_are_the_same(a: Scene, b: Scene, plan: Plan, place: Place) {
  require show_the_same_block(a, b)

  claim if survey_middle(a, plan, place) returns from_a {
    if survey_middle(b, plan, place) returns from_b { from_a == from_b }
  }

  prove every pixel: Pixel {
    a.cover(pixel) == b.cover(pixel)
      and (a.cover(pixel) == :unseen or a.is_clear_of_soil(pixel) == b.is_clear_of_soil(pixel))
  } by {
    pixel_looks_the_same(a, b, pixel)
  }

  if corners(a, plan, place, 0.5) returns box {
    prove corners(b, plan, place, 0.5) == box
    pixels = in_middle(a, plan, place, plan.center(place), pixels_between(box.0, box.1))
    prove pixels == in_middle(b, plan, place, plan.center(place), pixels_between(box.0, box.1))
    count_same(pixels, pixel => a.is_in_block(pixel), pixel => b.is_in_block(pixel))
    count_same(pixels, pixel => a.cover(pixel) != :unseen, pixel => b.cover(pixel) != :unseen)
    count_same(pixels, pixel => a.cover(pixel) == :green, pixel => b.cover(pixel) == :green)
  }
}

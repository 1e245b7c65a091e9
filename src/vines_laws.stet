// The rules that compare two surveys. Nothing here runs.

part of vines

// Whether its layout is saved or found, a block's outcome depends on no temperature but those of
// the thermal pixels that belong to its vines.
pub proof fn only_its_leaves_warm_a_block(
  flight: Flight,
  grid: ThermalGrid,
  thermal: [F32],
  block: Block,
  outline: Outline,
  settings: Settings,
) {
  require flight.thermal.size == Int(grid.width) * grid.height, thermal.size == flight.thermal.size

  spec other = Flight { ..flight, thermal }
  spec a = thermal_of(flight, grid, settings.thermal_units)
  spec b = thermal_of(other, grid, settings.thermal_units)

  claim if survey_block(flight, grid, block, outline, settings) returns before {
    if survey_block(other, grid, block, outline, settings) returns after {
      identical(before, after)
        or (before is :surveyed(found)
          and not have_the_same_leaves(
            scene_of(flight, block.id, settings.thresholds),
            Plan(found.layout),
            a,
            b,
          ))
    }
  }

  if survey_block(flight, grid, block, outline, settings) returns before {
    scene = scene_of(flight, block.id, settings.thresholds)
    prove identical(scene, scene_of(other, block.id, settings.thresholds))
    if before is :surveyed(found) and have_the_same_leaves(scene, Plan(found.layout), a, b) {
      soil_and_other_blocks_are_ignored(scene, scene, a, b, Plan(found.layout), settings.scoring)
    }
  }
}

// In any units, and on any thermal grid, each mark for no data gives the outcome that NaN does.
pub proof fn thermal_marks_are_like_nan(
  flight: Flight,
  grid: ThermalGrid,
  thermal: [F32],
  block: Block,
  outline: Outline,
  settings: Settings,
) {
  require flight.thermal.size == Int(grid.width) * grid.height, thermal.size == flight.thermal.size
  require every index, value in thermal { mean_the_same(flight.thermal[index], value) }

  claim if survey_block(flight, grid, block, outline, settings) returns before {
    if survey_block(Flight { ..flight, thermal }, grid, block, outline, settings) returns after {
      identical(before, after)
    }
  }

  only_its_leaves_warm_a_block(flight, grid, thermal, block, outline, settings)
}

// The thermal units change no layout, no number, and no place that's missing or unseen.
pub proof fn units_change_no_place(
  flight: Flight,
  grid: ThermalGrid,
  block: Block,
  outline: Outline,
  settings: Settings,
  thermal_units: ThermalUnits,
) {
  spec other = Settings { ..settings, thermal_units }

  claim if survey_block(flight, grid, block, outline, settings) returns before {
    if survey_block(flight, grid, block, outline, other) returns after {
      if before is :surveyed(a) and after is :surveyed(b) {
        identical(a.layout, b.layout) and list_the_same_places(a.vines, b.vines)
      } else {
        identical(before, after)
      }
    }
  }
}

spec fn list_the_same_places(a: [Vine], b: [Vine]) -> Bool {
  a.size == b.size and every index, vine in a {
    vine.row == b[index].row
      and vine.plant == b[index].plant
      and identical(vine.center, b[index].center)
      and (vine.condition is :missing) == (b[index].condition is :missing)
      and (vine.condition is :unseen) == (b[index].condition is :unseen)
  }
}

// A thermal grid with the colors' own size and corner gives the same outcomes as `survey`.
pub proof fn an_aligned_grid_changes_nothing(
  flight: Flight,
  blocks: [Block],
  settings: ThermalSettings,
) {
  claim if survey(flight, blocks, settings.to_settings()) returns plain {
    identical(survey_with_thermal_grid(flight, aligned_grid(flight), blocks, settings), plain)
  }
}

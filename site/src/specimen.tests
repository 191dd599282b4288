fn is_tissue(specimen: Specimen, at: Vec2) -> Bool {
  anatomy = specimen.anatomy(at)
  anatomy.outline < 0 and anatomy.cavity > 0
}

test "each specimen fits within its reach, and touches the lake bed" (specimen: Specimen) {
  var lowest: F32 = 0
  for x in -72..72 {
    for y in -52..44 {
      at = vec2(F32(x), F32(y))
      if specimen.anatomy(at).outline > 0 { continue }
      expect abs(at.x) <= specimen.reach_x and abs(at.y) <= specimen.reach_y
      lowest = max(lowest, at.y)
    }
  }

  expect specimen.rests_at <= lowest <= specimen.rests_at + 8
}

test "a bone has marrow in its shaft, and none in its ends" {
  expect Specimen.bone.anatomy(vec2(0.0, -2.0)).cavity < 0
  expect is_tissue(:bone, vec2(0.0, 8.0)) and is_tissue(:bone, vec2(-46.0, -4.0))
}

test "a walk around the shell's outer whorl passes through a row of chambers" {
  var walls = 0, was_wall = true
  for k in 0..400 {
    turns = -0.02 - F32(k) / 420
    around = direction(turns * F32(tau) + mouth_angle) * (mouth_radius * F32(2).pow(turns) * 0.7)
    is_wall = is_tissue(:shell, around - vec2(5.0, -3.0))
    if is_wall and not was_wall { walls += 1 }
    was_wall = is_wall
  }

  expect 12 <= walls <= 13
}

test "a log has a hollow heart" {
  expect Specimen.log.anatomy(pith).cavity < 0 and is_tissue(:log, vec2(24.0, -12.0))
}

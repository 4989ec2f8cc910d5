import ./burrow { Generation }

fn dealt(seed: Int, generation: Generation, kind: Kind, degrees: Degrees) -> Pair {
  var rng = random.new(seed)
  deal(burrow.homes(seed)[generation - 1], kind, degrees, edit rng)
}

test "every room lines up just when the casts are the same" (
  seed: u32,
  generation: Generation,
  kind: Kind,
  degrees: Degrees,
) {
  pair = dealt(seed, generation, kind, degrees)
  expect pair.right_matches().has(false) == (kind == :mirror)
  expect pair.left_matches().count(it => it) == pair.right_matches().count(it => it)
  expect pair.degrees() <= degrees
}

test "a burrow that fits itself in only one way hangs at just the angle that was asked for" {
  degrees = each(20, 100, 160)
  pair = dealt(3, 6, :same, degrees)
  expect matching.closest_fits(pair.left.burrow.rooms, pair.left.burrow.rooms).size == 1

  // The trace of a rotation's matrix is 1 + 2 cos(angle).
  axes = [vec3(1.0, 0.0, 0.0), vec3(0.0, 1.0, 0.0), vec3(0.0, 0.0, 1.0)]
  diagonal = axes.map(axis => pair.left.pose.rotate(axis).dot(pair.right.pose.rotate(axis)))
  angle = ((diagonal[0] + diagonal[1] + diagonal[2] - 1.0) / 2.0).acos().to_degrees()
  expect angle.is_near(F64(degrees), 0.001) and pair.degrees() == degrees
}

test "mirror pairs spread over the angles too" {
  degrees = each(20, 80, 140)
  angles = List.filled_by(30, seed => dealt(seed, seed % 6 + 1, :mirror, degrees).degrees())
  expect angles.sum() / 30 >= degrees - 10
}

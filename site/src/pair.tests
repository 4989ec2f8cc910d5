import ./burrow { Generation }
import ./grid { Cell }

fn dealt(seed: Int, generation: Generation, kind: Kind, degrees: Degrees) -> Pair {
  var rng = random.new(seed)
  deal(burrow.homes(seed)[generation - 1], kind, degrees, edit rng)
}

test "every room lines up just when the casts are the same" (
  seed: u32,
  generation: Generation,
  kind: Kind,
  degrees: Degrees,
) {
  pair = dealt(seed, generation, kind, degrees)
  expect pair.right_matches().has(false) == (kind == :mirror)
  expect pair.left_matches().count(it => it) == pair.right_matches().count(it => it)

  // No fit that's as good is a shorter turn away.
  for fit in matching.closest_fits(pair.right.burrow.rooms, pair.left.burrow.rooms) {
    turn = camera.degrees_between(pair.right.pose, pose_after(fit, pair.left.pose))
    expect F64(pair.degrees()) <= turn.round()
  }
}

test "a burrow that fits itself in only one way hangs at just the angle that was asked for" {
  degrees = each(20, 100, 160)
  pair = dealt(3, 6, :same, degrees)
  expect matching.closest_fits(pair.left.burrow.rooms, pair.left.burrow.rooms).size == 1

  // The trace of a rotation's matrix is 1 + 2 cos(angle).
  axes = [vec3(1.0, 0.0, 0.0), vec3(0.0, 1.0, 0.0), vec3(0.0, 0.0, 1.0)]
  diagonal = axes.map(axis => pair.left.pose.rotate(axis).dot(pair.right.pose.rotate(axis)))
  angle = ((diagonal[0] + diagonal[1] + diagonal[2] - 1.0) / 2.0).acos().to_degrees()
  expect angle.is_near(F64(degrees), 0.001) and pair.degrees() == degrees
}

test "mirror pairs spread over the angles too" {
  degrees = each(20, 80, 140)
  angles = List.filled_by(30, seed => dealt(seed, seed % 6 + 1, :mirror, degrees).degrees())
  expect degrees - 10 <= angles.sum() / 30 <= degrees
}

test "a crowded mirror pair is dealt even if it has no clear views at the angle that's asked for" {
  rooms = [
    Cell(0, 0, 0), Cell(1, 0, 0), Cell(1, 1, 0), Cell(1, 1, 1), Cell(1, 0, -1), Cell(0, -1, 0),
    Cell(1, 2, 0), Cell(2, 1, 1), Cell(1, 0, -2), Cell(0, 2, 0),
  ]
  var rng = random.new(25)
  crowded = Burrow.of(rooms) else panic("these rooms are a burrow")
  expect 0 < deal(crowded, :mirror, 0, edit rng).degrees() <= 20
}

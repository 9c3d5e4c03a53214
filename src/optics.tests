fn ray(position: F64, angle: F64) -> Ray { Ray { position, angle, misalignment: 1.0 } }

test "a ray crosses a gap in a straight line" {
  expect gap(8.0).apply(ray(1.0, 0.25)) == ray(3.0, 0.25)
}

test "a lens focuses parallel rays on its own axis" {
  to_focus = lens(64.0, offset: 0.5).then(gap(64.0))
  expect to_focus.apply(ray(each(-2.0, 0.0, 3.0), 0.0)).position == 0.5
}

test "a flat mirror turns a ray by twice its tilt, whatever its offset" {
  expect mirror(none, tilt: 0.125, offset: each(0.0, 5.0)).apply(ray(1.0, 0.0)) == ray(1.0, 0.25)
}

test "a ray from a mirror's center of curvature goes back there" {
  // The offset moves the center by 0.5, and the tilt by 128 / 64.
  there_and_back = gap(128.0).then(mirror(128.0, tilt: 1.0 / 64.0, offset: 0.5)).then(gap(128.0))
  expect there_and_back.apply(ray(2.5, each(-0.25, 0.0, 0.125))).position == 2.5
}

test "the way back meets the same elements in the opposite order" {
  (first, second, third) =
    (lens(64.0, offset: 0.5), gap(8.0), mirror(32.0, tilt: 0.25, offset: 1.0))
  out = first.then(second).then(third)
  expect out.and_back() == out.then(third).then(second).then(first)
}

test "two halves of a mirror make the whole" {
  whole = mirror(32.0, tilt: 0.25, offset: 1.0)
  expect whole.half().then(whole.half()) == whole
}

test "the beam settles opposite the curved mirror's center of curvature" {
  far = mirror(128.0, tilt: 1.0 / 64.0, offset: 0.5)
  trip = gap(32.0).then(far).then(gap(32.0))
  expect trip.half_trace() == 0.5
  expect trip.beam_position() == 2.5
}

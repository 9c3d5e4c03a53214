import sim
import ./grid { Grid }
import ./helpers { numeral }
import ./optics { Ray }

const nominal = Grid.drawn(size: 1, ranges: 0, samples: 1).setting(0)

fn between(low: Int, high: Int) -> F64 { F64(low + Sim.below(high - low + 1)) }

fn gap(length: F64) -> Element { Element { optic: :gap(:fixed(numeral(length))) } }

fn misaligned(optic: Optic) -> Element {
  Element { optic, tilt: :fixed(numeral(between(-5, 5))), offset: :fixed(numeral(between(-2, 2))) }
}

fn fixed(amount: Amount) -> F64 {
  :fixed(value) = amount else panic("these cavities have no ranges")
  value.float
}

// This is the textbook's geometry, which uses no matrices.
test "between two mirrors, the beam runs through both centers of curvature" (_run: u32) {
  (near_radius, far_radius, length) = (between(200, 900), between(200, 900), between(1, 199))
  (near, far) =
    (misaligned(:mirror(numeral(near_radius))), misaligned(:mirror(numeral(far_radius))))
  trip = Cavity([near, gap(length), far], ranges: []).round_trip(nominal).matrix

  g_product = (1.0 - length / near_radius) * (1.0 - length / far_radius)
  expect trip.half_trace().is_near(2.0 * g_product - 1.0, 1e-12)

  near_center = fixed(near.offset) + near_radius * fixed(near.tilt) / 1000.0
  far_center = fixed(far.offset) + far_radius * fixed(far.tilt) / 1000.0
  slope = (near_center - far_center) / (near_radius + far_radius - length)
  expect trip.beam_position().is_near(near_center - slope * near_radius, 1e-9)
}

// Follows a ray through one element.
fn pass(element: Element, ray: Ray) -> Ray {
  off_center = ray.position - fixed(element.offset)
  turn = 2.0 * fixed(element.tilt) / 1000.0
  match element.optic {
    :gap(length) => Ray { ..ray, position: ray.position + fixed(length) * ray.angle }
    :lens(focal_length) => Ray { ..ray, angle: ray.angle - off_center / focal_length.float }
    :iris => ray
    :mirror(none) => Ray { ..ray, angle: ray.angle + turn }
    :mirror(some(radius)) => Ray {
      ..ray,
      angle: ray.angle + turn - 2.0 * off_center / radius.float,
    }
  }
}

fn halfway(mirror: Element, ray: Ray) -> Ray { (ray + pass(mirror, ray)) / 2.0 }

type Inner = gap | lens | diverging_lens | flat_fold | curved_fold | iris

test "the matrix agrees with a ray that's followed out and back" (inner: [Inner; 5]) {
  var elements: List<Element> = [misaligned(:mirror(numeral(between(100, 900))))]
  for kind in inner {
    elements.push(misaligned(match kind {
      :gap => :gap(:fixed(numeral(between(0, 200))))
      :lens => :lens(numeral(between(100, 900)))
      :diverging_lens => :lens(numeral(between(-900, -100)))
      :iris => :iris
      :flat_fold => :mirror(none)
      :curved_fold => :mirror(numeral(between(100, 900)))
    }))
  }

  elements.push(misaligned(:mirror(numeral(between(-900, -100)))))

  arriving = Ray { position: between(-3, 3), angle: between(-3, 3) / 100.0, misalignment: 1.0 }
  var followed = pass(elements[0], arriving)
  for element in elements[1..] { followed = pass(element, followed) }
  for element in reverse elements[1..elements.size - 1] { followed = pass(element, followed) }

  (start, end) = (halfway(elements[0], arriving), halfway(elements[0], followed))
  error = Cavity(elements, ranges: []).round_trip(nominal).matrix.apply(start) - end
  expect error.position.abs() < 1e-8 and error.angle.abs() < 1e-10 and error.misalignment == 0.0
}

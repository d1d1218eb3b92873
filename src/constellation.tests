import ./band { amplitude }

fn grid(bits: Bits) -> List<Point> {
  List.filled_by(1 << bits, label => point_for(u16(label), bits))
}

fn squared_distance(a: Point, b: Point) -> Int {
  (Int(a.in_phase) - b.in_phase).pow(2) + (Int(a.quadrature) - b.quadrature).pow(2)
}

const center = Point { in_phase: 0, quadrature: 0 }

test "the smallest grids, worked by hand" {
  expect grid(0) == [center]
  expect grid(1).map(point => (point.in_phase, point.quadrature)) == [(-4096, 0), (4096, 0)]
  expect grid(3).map(point => point.in_phase / 1672) == [-3, -1, 3, 1, -3, -1, 3, 1]
  expect grid(3).map(point => point.quadrature / 1672) == [-1, -1, -1, -1, 1, 1, 1, 1]
}

test "every grid has the same average power, to within one percent" {
  points = grid(each(1..=max_bits))
  power = points.sum(point => squared_distance(point, center)) / points.size
  expect (power - amplitude * amplitude).abs() < amplitude * amplitude / 100
}

test "neighbors differ in one bit" {
  bits = each(1..=8)
  points = grid(bits)
  step = 2 * Int(half_step[bits])
  for label, point in points {
    for other in 0..label {
      if squared_distance(point, points[other]) <= step * step {
        expect u64(label ^ other).count_ones() == 1
      }
    }
  }
}

test "noise of less than half a step leaves every label readable" {
  bits = each(0..=max_bits)
  most = i16(half_step[bits]) - 1
  for label, sent in grid(bits) {
    for (across, up) in [(-most, -most), (-most, most), (most, -most), (most, most)] {
      heard = Point { in_phase: sent.in_phase + across, quadrature: sent.quadrature + up }
      expect label_for(heard, bits) == label
    }
  }
}

test "reading a point matches a search for the nearest" (heard: Point, bits: Bits) {
  points = grid(bits)
  nearest = points.map(point => squared_distance(point, heard)).min()
  expect squared_distance(points[label_for(heard, bits)], heard) == nearest
}

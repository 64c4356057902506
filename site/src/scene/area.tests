test "two areas overlap if they share any space, and not if they only touch" {
  big = Area { x: 0.0, bottom: 40.0, width: 20.0, height: 40.0 }
  for (x, bottom, is_shared) in [
    (0.0, 20.0, true), (14.0, 20.0, true), (15.0, 20.0, false), (-15.0, 20.0, false),
    (0.0, 1.0, true), (0.0, 0.0, false), (0.0, 49.0, true), (0.0, 50.0, false),
  ] {
    small = Area { x, bottom, width: 10.0, height: 10.0 }
    expect big.overlaps(small) == is_shared and small.overlaps(big) == is_shared
  }
}

import ./sculpture

test "every dog lies outside the ring with its nose toward it, and clear of its neighbors" {
  (count, radius, is_awake) = (each(6..=8), each(28.0, 43.0), each(false, true))
  whole = Ring.whole(radius)
  dogs = seats(count, Rally(600, 0, :leader)).map(angle => seated(whole, angle, is_awake))
  for i, dog in dogs {
    expect whole.spine.all(at => sculpture.distance(dog.pieces, geometry.raised(at, 3.8)) > 4.4)
    expect dog.snout.xy().dot(-dog.head.xy().normalize_or_zero()) > 0.85
    if i > 0 {
      expect sculpture.distance(dogs[i - 1].pieces, dog.head) > 6.0
    }
  }
}

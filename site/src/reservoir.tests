test "every patch has a place of its own on the map" {
  length = each(Length.short, Length.full)
  places = patch_places(length)
  expect places.size == length.patch_count()
  for i, place in places {
    expect 0.0 < place.x < width and 0.0 < place.y < height
    expect places[..i].all(other => other.distance_to(place) > 7.0)
  }
}

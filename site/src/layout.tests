expect place_of(4, 7) == Place { left: 12.5, top: 50.0, width: 25.0, height: 50.0 }

test "eggs stay in the nest, and off each other" {
  count = each(1..=60)
  for index in 0..count {
    place = place_of(index, count)
    expect place.left + place.width < 100.001 and place.top + place.height < 100.001
    if index == 0 { continue }
    previous = place_of(index - 1, count)
    expect place.left + 0.001 > previous.left + previous.width
      or place.top + 0.001 > previous.top + previous.height
  }
}

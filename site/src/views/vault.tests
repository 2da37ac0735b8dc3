import ../rules/choir { longest_echo }

test "every echo has a place of its own, in sight" {
  places = List.filled_by(2 * longest_echo, at => echo_place(at / 2 + 1, at % 2 == 1))
  for at, place in places {
    expect 36.0 < place.x < width - 36.0 and 36.0 < place.y < height - 36.0
    for other in places[..at] { expect (place.x - other.x).hypot(place.y - other.y) > 64.0 }
  }
}

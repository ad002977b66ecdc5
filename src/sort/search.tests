test "each search finds the first position that isn't ahead" {
  for to in 5..45 {
    for answer in 5..=to {
      var comparisons = 0
      expect bisect(5, to, edit comparisons, at => at < answer) == answer
      expect leap_up(5, to, edit comparisons, at => at < answer) == answer
      expect leap_down(5, to, edit comparisons, at => at < answer) == answer
    }
  }
}

test "a leap's cost depends on how far it goes, and not on the size of the range" {
  size = 1 << 40
  for distance in 0..300 {
    var up = 0, down = 0
    _ = leap_up(0, size, edit up, at => at < distance)
    _ = leap_down(0, size, edit down, at => at < size - distance)
    expect up == down and up <= max(1, 2 * Int(u64(distance).bit_width()))
  }
}

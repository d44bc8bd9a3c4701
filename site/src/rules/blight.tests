import ./calendar { weather_in }

fn months_attacked(genome: Genome) -> List<Int> {
  List.filled_by(30, i => i + 1).filter(month => Valley.river.attacks(genome, month))
}

test "a blight attacks from the month that it arrives, unless a set resists it" {
  expect months_attacked([:honey, :flour, :yam]) == List.filled_by(21, i => 10 + i)
  expect months_attacked([:honey, :flour, :clay]) == List.filled_by(21, i => 10 + i)
  expect months_attacked([:moss, :flour, :yam]) == List.filled_by(12, i => 19 + i)
  expect months_attacked([:moss, :flour, :clay]).is_empty()
}

test "each blight comes with the rain, as its news says" {
  expect Blight.all.all(blight => weather_in(blight.arrives) == :rain)
}

import ./music/meter { Meter }

test "a tune may have 500 bars in any meter, counting a pickup, and not a tick more" {
  (meter, pickup) = (each(Meter.all), each(0, 6))
  bar = "C{4 * meter.count}/{meter.unit} "
  song = Song { text: (if pickup == 0 { bar } else { "R/4 " }) + bar.repeat(499), meter, pickup }
  expect Score(song).bars.size == 500
  expect Score(Song { ..song, text: "{song.text}R/24" }) fails TooLong {}
}

test "a tune may have 20,000 characters, however many bytes they take" {
  text = "C\n" + each("x", "é", "🎵").repeat(19_998)
  expect Score(Song { text }).bars.size == 1
  expect Score(Song { text: "{text} " }) fails TooLong {}
}

test "the limit of 500 bars counts written bars, and not played ones" {
  long = Score(Song { text: "C4 ".repeat(500) + ":|" })
  expect long.bars.size == 500 and long.played.size == 1000
}

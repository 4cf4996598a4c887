test "every time from 0:01 to 360:00 is read, and no other" {
  for minutes in 0..400 {
    for seconds in 0..100 {
      total = minutes * 60 + seconds
      expected: Int? = if seconds < 60 and 0 < total <= 21_600 { total * 1000 } else { none }
      expect RunningTime.read("{minutes}:{seconds.zero_pad(2)}").map(time => Int(time.ms))
        == expected
    }
  }
}

test "every time that's written reads back the same" {
  for seconds in 1..=21_600 {
    expect RunningTime.read("{written(seconds)}").map(time => Int(time.ms)) == seconds * 1000
  }
}

test "the minutes may have any number of leading zeros, which are shown" {
  given = "0".repeat(each(1, 2, 100)) + "1:05"
  time = RunningTime.read(given) else panic("it was refused")
  expect time.ms == 65_000 and "{time}" == given
}

expect RunningTime.read(each("", "20", ":", ":30", "1:", "1:5", "1:005", "1:00:00", "20m")) is none

expect RunningTime.read(each("+1:00", "-1:00", "1:+5", " 1:00", "1:00 ", "1.5:00", "1:00.5"))
  is none

expect RunningTime.read(each("1_0:00", "١:00", "1:é", "000:00", "9".repeat(30) + ":00")) is none

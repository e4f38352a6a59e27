// How times are written.

pub fn to_hundredths(length: Duration) -> Duration { (length + 5ms).round_down(10ms) }

// Formats a time as minutes, seconds and hundredths, with the hours before them if there are any.
pub fn clock_face(exact: Duration) -> Text {
  at = to_hundredths(exact)
  seconds = at.seconds()
  minutes = if at < 1h {
    "{seconds / 60}"
  } else {
    "{seconds / 3600}:{(seconds / 60 % 60).zero_pad(2)}"
  }

  "{minutes}:{(seconds % 60).zero_pad(2)}.{(at.ms() / 10 % 100).zero_pad(2)}"
}

expect clock_face(0s) == "0:00.00" and clock_face(59m + 59999ms) == "1:00:00.00"
expect clock_face(25h + 61050ms) == "25:01:01.05"

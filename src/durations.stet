// Lengths of time, as people type and read them.
import ./turns { Span, day, longest_span }

pub type Length = Duration
  where 0s < it <= Duration.from_ms(longest_span), "has to be more than 0s, and at most 100 years"

// Rounds up, so that a window or a pause is never shorter than what was asked for.
pub fn to_span(length: Length) -> Span { length.micros().ceil_div(1000) }

// Writes milliseconds as 1d2h, 1m30s or 0.25s.
pub fn show(milliseconds: Int) -> Text {
  require milliseconds >= 0

  var text = "", rest = milliseconds
  for (size, unit) in [(day, "d"), (3_600_000, "h"), (60_000, "m")] {
    if rest >= size { text.add("{rest / size}{unit}") }
    rest %= size
  }

  if rest > 0 or text.is_empty() {
    text.add("{rest / 1000}.{(rest % 1000).zero_pad(3)}".without_trailing_zeros() + "s")
  }

  text
}

test show {
  0          => "0s"
  250        => "0.25s"
  10_000     => "10s"
  90_000     => "1m30s"
  86_400_000 => "1d"
  93_600_001 => "1d2h0.001s"
}

test to_span {
  1us    => 1
  1ms    => 1
  1001us => 2
}

// Writes times for the player.

// Writes a time of day, which is given as the time since midnight.
pub fn clock(time: Duration) -> Text {
  minutes = time.seconds() / 60
  "{(minutes / 60 % 24).zero_pad(2)}:{(minutes % 60).zero_pad(2)}"
}

pub fn span(length: Duration) -> Text {
  seconds = length.seconds()
  if seconds < 60 { return "{seconds}s" }
  if seconds < 3600 { return "{seconds / 60}m{(seconds % 60).zero_pad(2)}s" }
  "{seconds / 3600}h{(seconds / 60 % 60).zero_pad(2)}m"
}

pub fn mean(lengths: [Duration]) -> Duration {
  require not lengths.is_empty()

  Duration.from_ms(lengths.sum(length => length.ms()) / lengths.size)
}

expect [clock(9h + 5m), clock(25h)] == ["09:05", "01:00"]
expect [span(59s), span(60s), span(125s), span(61m)] == ["59s", "1m00s", "2m05s", "1h01m"]

fn time_range(low: F64, high: F64?) -> Text { time_range_text(Span { low, high }) }

test time_range {
  0.0, none      => "not known yet"
  0.0, 0.0       => "up to 1 s"
  0.4, 6.1       => "up to 7 s"
  59.9, 121.0    => "59 s to 3 min"
  7199.0, 7201.0 => "119 min to 2.1 h"
  90_000.0, 1e6  => "25.0 h to 12 days"
  600.0, none    => "at least 10 min"
}

fn cost_range(low: F64, high: F64?) -> Text { cost_range_text(Span { low, high }) }

test cost_range {
  21e-6, 1.5e-3 => "21 µs to 1.5 ms"
  0.0, 2.0      => "up to 2.0 s"
  0.01, 0.01    => "10 ms"
  0.0, none     => "unknown"
}

expect count_text(1, "file") == "1 file" and count_text(1200, "file") == "1,200 files"
expect name_text([0x1b, 'c', '\n', 0xff]) == "\u{fffd}c\u{fffd}\u{fffd}"

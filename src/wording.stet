// Puts amounts and names into words for the display.
import printf
import system
import ./pace { Span }

pub fn size_text(bytes: Int) -> Text { printf.format_size(bytes, :decimal) }

pub fn count_text(count: Int, noun: Str) -> Text {
  "{count.with_commas()} {noun}{if count == 1 { "" } else { "s" }}"
}

// A file's name is anybody's bytes, and mustn't be able to steer the terminal.
pub fn name_text(name: [u8]) -> Text { printf.replace_control_chars(system.decode_file_name(name)) }

// Rounds outward, so that what's shown covers the span.
pub fn time_range_text(span: Span) -> Text {
  low = time_text(span.low, :down)
  high = span.high else return if span.low < 1.0 { "not known yet" } else { "at least {low}" }
  if span.low < 1.0 {
    "up to {time_text(max(high, 1.0), :up)}"
  } else {
    "{low} to {time_text(high, :up)}"
  }
}

pub type Rounding = down | up

pub fn time_text(seconds: F64, rounding: Rounding) -> Text {
  if seconds < 120.0 { return "{whole(seconds, rounding).to_fixed(0)} s" }
  if seconds < 7200.0 { return "{whole(seconds / 60.0, rounding).to_fixed(0)} min" }
  if seconds < 172_800.0 {
    return "{(whole(seconds / 360.0, rounding) / 10.0).to_fixed(1)} h"
  }

  "{whole(seconds / 86_400.0, rounding).to_fixed(0)} days"
}

fn whole(amount: F64, rounding: Rounding) -> F64 {
  match rounding {
    :down => amount.floor()
    :up => amount.ceil()
  }
}

pub fn cost_range_text(span: Span) -> Text {
  high = cost_text(span.high else return "unknown")
  low = cost_text(span.low)
  if low == high { high } else if span.low == 0.0 { "up to {high}" } else { "{low} to {high}" }
}

fn cost_text(seconds: F64) -> Text {
  (amount, unit) = if seconds < 1e-3 {
    (seconds * 1e6, "µs")
  } else if seconds < 1.0 {
    (seconds * 1e3, "ms")
  } else {
    (seconds, "s")
  }

  "{amount.to_fixed(if amount < 10.0 { 1 } else { 0 })} {unit}"
}

// Tells a press of a button from the rest of a burst of quick clicks or taps.

// In milliseconds.
const longest_gap = 500.0

data Click { time: F64, is_repeat: Bool }

var last: Click? = none

// The browser's count isn't enough. It may start again after three, and does if a finger wanders.
pub fn is_first(click: PointerEvent) -> Bool {
  is_by_key = click.click_count == 0
  goes_on = @last is some(previous)
    and click.time_stamp - previous.time < longest_gap
    and (previous.is_repeat or click.touch)
  is_repeat = not is_by_key and (click.click_count > 1 or goes_on)
  @last = Click { time: click.time_stamp, is_repeat }
  not is_repeat
}

// A burst is on one button, so it's over when the focus moves.
pub fn end() { @last = none }

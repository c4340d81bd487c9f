// Finds where a condition stops holding, on the way from one number to another. Returns a number
// just past that, or none if it doesn't hold at the start. It's taken not to hold at the end.
pub fn find_end(start: F64, end: F64, holds_at: fn(F64) -> Bool) -> F64? {
  if not holds_at(start) { return none }
  var within = start, past = end
  for _ in 0..30 {
    middle = (within + past) / 2.0
    if holds_at(middle) { within = middle } else { past = middle }
  }

  past
}

expect find_end(0.0, 8.0, x => x < 3.0) == 3.0
expect find_end(8.0, 0.0, x => x > 3.0) == 3.0
expect find_end(8.0, 0.0, x => x < 3.0) is none

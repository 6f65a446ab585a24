// How the scripts in test/ and slow/ check what they see.

import ../handover { NoRoom }

pub fn check(holds: Bool, what: Str) {
  if not holds {
    Log.line("failed: {what}")
    panic("a check failed")
  }
}

// This is for a check of time. A busy machine's speed can change by half from one moment to the
// next, so what seems slow is timed afresh.
pub fn holds_at_some_try(tries: Int, attempt: fn() -> Bool fails NoRoom) -> Bool {
  for _ in 0..tries {
    if attempt() { return true }
  }

  false
}

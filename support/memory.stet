// Measures memory, for the bench and the checks.

import unix

// Returns the most memory that the process has held so far.
pub fn peak_bytes() -> Int {
  :ok(_, _, bytes) = Process.resource_usage() else panic("a process can read its own usage")
  bytes
}

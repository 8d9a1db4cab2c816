// Turns how a call ended into a value that a test can compare.
import vcpusnap { Refusal }

// Returns why the call refused its snapshot, or none if it didn't.
pub fn refusal<T>(call: fn() -> T fails Refusal) -> Refusal? {
  _ = call() catch e { return e }
  none
}

// How the benchmarks measure time and memory.

import unix { Process }

pub fn time_of<E>(work: fn() fails E) -> Duration fails E {
  start = Clock.monotonic()
  work()
  Clock.monotonic() - start
}

// Returns the least of the times that some rounds report. Other work on the machine only ever adds
// time, so that's the one that counts.
pub fn quickest<E>(rounds: Int, round: fn() -> Duration fails E) -> Duration fails E {
  var best = round()
  for _ in 1..rounds { best = min(best, round()) }
  best
}

// The mean time of some calls, in microseconds.
pub fn micros_each(total: Duration, calls: Int) -> F64 { total.float_seconds() * 1e6 / F64(calls) }

// The most memory that the process has used so far.
pub fn peak_bytes() -> Int {
  :ok(_, _, bytes) = Process.resource_usage() else panic("a process can measure itself")
  bytes
}

// Compares how long two pieces of work take. It's in CPU time, so that it suits any machine.
import unix

// How many times as long `work` takes as `baseline`. The best of three tries at each leaves out the
// machine's other work.
pub fn ratio(work: fn(), baseline: fn()) -> F64 {
  var least_for_work = Int.max_value(), least_for_baseline = Int.max_value()
  for _ in 0..3 {
    least_for_baseline = min(least_for_baseline, nanoseconds_for(baseline))
    least_for_work = min(least_for_work, nanoseconds_for(work))
  }

  F64(least_for_work) / F64(least_for_baseline)
}

fn nanoseconds_for(work: fn()) -> Int {
  start = unix.Process.read_clock(:thread)
  work()
  unix.Process.read_clock(:thread) - start
}

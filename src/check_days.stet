// Which days `tune` checks its choice on. The refusal, the check and its heading all go by this.
import ./bench { Bench, TraceCount }
import ./traces

// The `count` traces of `seed` that come after its first `skipped`.
pub data CheckDays { seed: u64, skipped: Int, count: TraceCount }

// The first traces of a named seed, or else those that follow the bench's tuning days.
pub fn CheckDays.new(bench: Bench, count: TraceCount, named_seed: u64?) -> CheckDays {
  match named_seed {
    some(seed) => CheckDays { seed, skipped: 0, count }
    none => CheckDays { seed: bench.recipe.seed, skipped: bench.trace_count, count }
  }
}

// The trace number of a day, where the first day's `index` is 0.
pub fn CheckDays.number(self, index: Int) -> Int { @skipped + index + 1 }

pub fn CheckDays.follow_tuning_days(self, bench: Bench) -> Bool {
  @seed == bench.recipe.seed and @skipped == bench.trace_count
}

// Whether none of these is one of the bench's tuning days.
pub spec fn CheckDays.are_fresh(self, bench: Bench) -> Bool {
  (@seed, @skipped) == (bench.recipe.seed, bench.trace_count)
    or (@skipped == 0 and traces.are_apart(bench.recipe.seed, bench.trace_count, @seed, @count))
}

pub fn CheckDays.reuse_a_tuning_day(self, bench: Bench) -> Bool {
  not @follow_tuning_days(bench)
    and traces.share_a_day(bench.recipe.seed, bench.trace_count, @seed, @number(@count - 1))
}

// Adds up faults' outcomes, for `sweep`'s totals and for `tune`'s rows.
import ./scoring { Outcome }

type Mean = Decimal(1)  // in samples

// Whether `rounded` is the whole number that's nearest to `top / bottom`, with a half going up.
pub spec fn is_nearest(rounded: Int, top: Int, bottom: Int) -> Bool {
  -bottom < 2 * (rounded * bottom - top) <= bottom
}

// The latencies of a fault, on the traces where it was caught.
pub data Latencies { count: Int, total: Int, fastest: Int, slowest: Int }

spec fn latencies_in(outcomes: [Outcome]) -> [Int] {
  outcomes.flat_map(outcome => if outcome is :caught(latency) { [Int(latency)] } else { [] })
}

spec fn Latencies.sums_up(self, latencies: [Int]) -> Bool {
  @count == latencies.size
    and @total == latencies.sum()
    and latencies.has(@fastest)
    and latencies.has(@slowest)
    and every latency in latencies { @fastest <= latency <= @slowest }
}

pub fn Latencies.mean(self) -> Mean {
  require @count > 0 and @total >= 0
  claim is_nearest(result.units, 10 * @total, @count)

  Mean.from_ratio(@total, @count, :half_up) else panic("no latency is longer than a day")
}

// The totals of one fault, or of several together. `outcomes` has all that were added. Only proofs
// see it, so it takes no memory.
pub type FaultTally {
  pub readonly caught: Latencies? = none,
  pub readonly missed: Int = 0,
  pub readonly outcomes: ProofOnly<List<Outcome>> = proof_only([]),
}
  claim @missed == @outcomes.count(outcome => outcome is :missed)
  claim match @caught {
    some(caught) => caught.sums_up(latencies_in(@outcomes))
    none => latencies_in(@outcomes).size == 0
  }

  // No outcome is lost or counted twice.
  claim (@caught?.count else 0) + @missed == @outcomes.size

  // The mean has a value, which is between the fastest and the slowest.
  claim if @caught is some(caught) {
    caught.count > 0
      and caught.fastest * caught.count <= caught.total <= caught.slowest * caught.count
  }

pub fn FaultTally.new() -> FaultTally {
  claim result.outcomes.size == 0

  FaultTally {}
}

pub fn FaultTally.add(edit self, outcome: Outcome) {
  claim @outcomes == old @outcomes + [outcome]

  @outcomes = proof_only(@outcomes + [outcome])
  match outcome {
    :missed => @missed += 1
    :caught(latency) => {
      before = @caught else Latencies { count: 0, total: 0, fastest: latency, slowest: latency }
      @caught = Latencies {
        count: before.count + 1,
        total: before.total + latency,
        fastest: min(before.fastest, latency),
        slowest: max(before.slowest, latency),
      }
    }
  }
}

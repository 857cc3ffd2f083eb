// An experiment: a run of traces, each with the same faults.
import ./degrees { Degrees }
import ./faults { Fault, Request }
import ./traces { Recipe, Sample }

pub type TraceCount = Int where it >= 1, "has to be 1 or more"

pub type Bench {
  pub readonly recipe: Recipe,
  pub readonly trace_count: TraceCount,
  pub readonly faults: List<Fault>,
}
  claim every fault in @faults { fault.end <= @recipe.sample_count() }

pub data FaultOutsideDay { request: Request, last_sample: Int }

pub fn Bench.new(recipe: Recipe, trace_count: TraceCount, requests: [Request]) -> Bench {
  claim succeeds == every request in requests { request.fits(recipe.sample_count()) }
  claim if succeeds {
    result.recipe == recipe and result.trace_count == trace_count
  }

  // Every fault is kept, whole and in the order given.
  claim if succeeds {
    result.faults.size == requests.size and every index, request in requests {
      request.is_met_by(result.faults[index], recipe.sample_count())
    }
  }

  sample_count = recipe.sample_count()
  var placed = List<Fault>()
  for request in requests {
    fault = request.place(sample_count)
      else fail FaultOutsideDay { request, last_sample: sample_count - 1 }
    placed.push(fault)
  }

  Bench { recipe, trace_count, faults: placed }
}

// The same days, with no faults.
pub fn Bench.healthy(self) -> Bench {
  claim result.recipe == @recipe and result.trace_count == @trace_count and result.faults.size == 0

  Bench { ..self, faults: [] }
}

// The same days, with the fault at `index` and no other.
pub fn Bench.with_only(self, index: Int) -> Bench {
  require 0 <= index < @faults.size
  claim result.recipe == @recipe and result.faults == [@faults[index]]

  Bench { ..self, faults: [@faults[index]] }
}

// The same noise, interval and faults, on another seed's days.
pub fn Bench.with_seed(self, seed: u64) -> Bench {
  claim result.recipe == Recipe { ..@recipe, seed } and result.faults == @faults

  Bench { ..self, recipe: Recipe { ..@recipe, seed } }
}

// Traces are numbered from 1.
pub fn Bench.trace(self, number: Int) -> List<Sample> uses nothing {
  claim traces.differs_by_faults(result, traces.synthesize(@recipe, number), @faults)

  var samples = traces.synthesize(@recipe, number)
  traces.inject(edit samples, @faults)
  samples
}

// What the detector sees of a trace.
pub fn Bench.residuals(self, number: Int) -> List<Degrees> uses nothing {
  claim result.size == @recipe.sample_count()
  claim every at, sample in @trace(number) { result[at] == sample.residual() }

  @residuals_on(traces.synthesize(@recipe, number))
}

// The same, for a healthy day that's already been synthesized.
pub fn Bench.residuals_on(self, take day: List<Sample>) -> List<Degrees> {
  traces.inject(edit day, @faults)
  day.map(sample => sample.residual())
}

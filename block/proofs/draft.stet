// Each step of drawing up an edit keeps its lists in line with its effect.

part of draft

// The runs have just the slots that are kept, in order.
pub spec fn are_runs(runs: [Span], effect: Effect) -> Bool {
  opaque

  (every run in runs {
    run.start < run.end <= effect.fates.size
      and 0 <= run.start + run.shift
      and run.end + run.shift <= effect.cells.size
  })
    and (every j in 0..runs.size {
      every i in 0..j {
        runs[i].end <= runs[j].start
          and runs[i].end + runs[i].shift <= runs[j].start + runs[j].shift
      }
    })
    and every slot, fate in effect.fates {
      if fate is :kept(to) {
        any run in runs { run.start <= slot < run.end and slot + run.shift == to }
      }
    }
}

pub spec fn are_numbers(numbers: [Number], effect: Effect) -> Bool {
  opaque

  (every number in numbers {
    effect.sources.get(number.slot) == :number
      and effect.cells.get(number.slot) == number_cell(number.value)
  })
    and every slot, source in effect.sources {
      if source == :number {
        any number in numbers { number.slot == slot }
      }
    }
}

proof fn stay_runs(runs: [Span], was: Effect, now: Effect) {
  require are_runs(runs, was), now.extends(was)
  require every slot in was.fates.size..now.fates.size { now.fates[slot] is not :kept(_) }
  claim are_runs(runs, now)
}

proof fn adds_run(runs: [Span], was: Effect, run: Span) {
  require are_runs(runs, was), was.fates.size == run.start < run.end
  require run.shift == was.cells.size - was.fates.size
  claim are_runs(runs + [run], was.keeping(run.end))
}

proof fn stay_numbers(numbers: [Number], was: Effect, now: Effect) {
  require are_numbers(numbers, was), now.extends(was)
  require every slot in was.sources.size..now.sources.size { now.sources[slot] != :number }
  claim are_numbers(numbers, now)
}

proof fn adds_number(numbers: [Number], was: Effect, number: Number) {
  require are_numbers(numbers, was), number.slot == was.cells.size == was.sources.size
  claim are_numbers(numbers + [number], was.writing(number_cell(number.value)))
}

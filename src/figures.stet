// What REPORT and FOLLOW both give. REPORT counts visits, and FOLLOW counts visitors.
import ./medians
import ./names { EventName }
import ./tallies { Tally }

pub data Figures { is_final: Bool, total: Int, steps: List<StepFigures> }

pub data StepFigures {
  name: EventName,
  reached: Int,
  returned: Int?,  // how many came back for it in a later visit, which only FOLLOW counts
  typical_delay: Duration?,
}

// `returned` has a count for each step, or is empty if returns weren't counted.
pub fn Figures.new(
  steps: [EventName],
  tally: Tally,
  is_final: Bool,
  returned: [Int] = [],
) -> Figures {
  proved require tally.reached.size == steps.size
  claim result.is_final == is_final and result.sums_up(tally.paths, steps) and result.narrows()
  claim every i, step in result.steps { step.returned == returned.get(i) }

  by_step = List.filled_by(steps.size, i => {
    StepFigures {
      name: steps[i],
      reached: tally.reached[i],
      returned: returned.get(i),
      typical_delay: tally.typical_delay(i),
    }
  })

  Figures { is_final, total: tally.total, steps: by_step }
}

// ## Terms for claims

// Whether no step shows more than the step before it, or than there are in all.
pub spec fn Figures.narrows(self) -> Bool {
  every i, step in @steps {
    step.reached <= if i == 0 { @total } else { @steps[i - 1].reached }
  }
}

// Whether the counts and the medians are exactly those of these ways through the funnel.
pub spec fn Figures.sums_up(self, paths: [List<Moment>], steps: [EventName]) -> Bool {
  @total == paths.size and @steps.size == steps.size and every i, step in @steps {
    step.name == steps[i]
      and step.reached == tallies.count_reaching(paths, i)
      and medians.is_median(step.typical_delay, tallies.delays_before(paths, i))
  }
}

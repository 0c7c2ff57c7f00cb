// What a run did, for the person who ran it.
import ./screener { Answer }

pub data Summary {
  approved: Int = 0,
  for_review: Int = 0,
  declined: Int = 0,
  fallbacks: Int = 0,
  resends: Int = 0,
  refusals: Int = 0,
  slowest: Duration = 0s,
}

pub fn Summary.add(edit self, answer: Answer, sent_at: MonotonicTime) {
  @slowest = max(@slowest, sent_at - answer.arrived)
  if answer.is_resend {
    @resends += 1
    return
  }

  if answer.decision.basis is :fallback { @fallbacks += 1 }
  match answer.decision.outcome {
    :approve => @approved += 1
    :review => @for_review += 1
    :decline => @declined += 1
  }
}

pub fn Summary.line(self) -> Text {
  "{@approved} approved, {@for_review} for review, {@declined} declined; {@fallbacks} by fallback, "
    + "{@resends} resent, {@refusals} refused; slowest answer {@slowest.ms()}ms"
}

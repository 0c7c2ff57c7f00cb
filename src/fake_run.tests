// Helpers for the tests that run the worker's tasks without main, against a fake lookup service.
import sim
import tasks
import ./desk { Desk }
import ./judge { Outcome }
import ./lookups { Lookups }
import ./model
import ./policy
import ./requests { Lookup }
import ./summary { Summary }
import ./worker

pub type Behavior = answers_after(Duration) | breaks_after(Duration) | hangs | breaks

// The first calls behave as `script` says, and the rest as `usual`.
pub shared type FakeLookups {
  pub usual: Behavior = :answers_after(20ms),
  pub script: Deque<Behavior> = Deque(),
  pub started: List<(Lookup, MonotonicTime)> = [],
}

pub FakeLookups is Lookups {
  fn ask(edit self, lookup: Lookup) -> Lookups.ask {
    @started.push((lookup, Clock.monotonic()))
    match @script.pop_front() else @usual {
      :answers_after(time) => Sim.delay(time.ms())
      :breaks_after(time) => {
        Sim.delay(time.ms())
        return :failed
      }
      :hangs => Sim.delay(3_600_000)
      :breaks => return :failed
    }

    :found(model.true_fact(lookup))
  }
}

// The run is stopped after `stop`, as if by a signal.
pub fn screen(
  fallback: Outcome = :review,
  max_lookups: Int = 8,
  stop: Duration = forever,
) -> Summary {
  rules = policy.parse(model.usual_rules(fallback).text())
  with Desk = desk.State.new(rules, review_size: 1) {
    worker.run(rules, max_lookups, save: _ => {}, time_disk: () => {}, alongside: () => {
      if stop < forever and tasks.sleep(stop) is :woke { Desk.stop() }
    })

    Desk.summary()
  }
}

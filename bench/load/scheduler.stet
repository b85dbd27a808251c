// A scheduler's queue of 100,000 jobs, measured by highest priority.

import fingertree { FingerTree, Measure }
import random
import ./phases { time }

data Job { id: Int, priority: Int }
data ByPriority {}

const by_priority = ByPriority {}

ByPriority is Measure {
  Item = Job
  Summary = Int

  fn identity(self) -> Int { Int.min_value() }
  fn of(self, job: Job) -> Int { job.priority }
  fn combine(self, left: Int, right: Int) -> Int { max(left, right) }
}

// With random priorities the queue soon holds only low ones, so the newest job is usually the most
// urgent. If older jobs count for more, the most urgent one can be anywhere.
pub type Priorities = random | aging

const queue_size = 100_000

fn new_job(id: Int, priorities: Priorities, edit rng: random.Rng) -> Job {
  Job { id, priority: rng.below(1_000_000) - (if priorities is :aging { 5 * id } else { 0 }) }
}

pub fn run(priorities: Priorities) {
  var rng = random.new(1)
  time("schedule", () => {
    var queue = FingerTree<ByPriority>(), checksum = 0
    for id in 0..queue_size {
      queue = queue.push_back(new_job(id, priorities, edit rng), by_priority)
    }

    for id in queue_size..queue_size + 2_000_000 {
      highest = queue.summary(by_priority)
      (left, right) = queue.split(by_priority, priority => priority >= highest)
      (job, rest) = right.pop_front(by_priority) else panic("the queue isn't empty")
      checksum = checksum *% 31 +% job.id
      queue =
        left.concat(rest, by_priority).push_back(new_job(id, priorities, edit rng), by_priority)
    }

    checksum
  })
}

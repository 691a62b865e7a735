// Shares out a pass's jobs among the workers, each of which has a core.
import cores
import ./scratch { Space }

pub type JobList { taken: Size = 0, count: Size = 0 }

// A worker calls `Jobs.next()` until it returns none. Jobs are handed out in order.
pub locked port Jobs = JobList { next, restart }

pub fn JobList.new() -> JobList { JobList {} }

fn JobList.next(edit self) -> Size? {
  if @taken == @count { return none }
  @taken += 1
  @taken - 1
}

fn JobList.restart(edit self, count: Size) { self = JobList { count } }

// Calls `work` once with each worker's number, and returns the results. There's always one, but
// never a second without a job for it, so a small input starts no threads.
pub fn run<R: Copy + Owned, E: Copy>(
  space: Space,
  jobs: Size,
  work: concurrent fn(Size) -> R fails E,
) -> List<R> {
  Jobs.restart(jobs)
  cores.map(List<Size>.filled_by(jobs.clamp(1, space.workers), worker => worker), worker => {
    work(worker) catch failure {
      Jobs.restart(0)
      fail failure
    }
  })
}

// Calls `work` with each number below `workers`, all at once, so that they may wait for each other.
pub fn each_at_once<E: Copy>(workers: Size, work: concurrent fn(Size) fails E) {
  if workers == 1 { work(0) } else { cores.each(workers, work) }
}

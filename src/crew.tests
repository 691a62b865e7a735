with Jobs = JobList()

type Broken { job: Size }

fn take_jobs(space: Space, count: Size, broken: Size?) -> List<List<Size>> {
  run(space, count, _ => {
    var taken = List<Size>()
    while Jobs.next() is some(job) {
      if job == broken { fail Broken { job } }
      taken.push(job)
    }

    taken
  })
}

test "each job goes to one worker, however they take turns" {
  count = each(0, 1, 2, 9)
  simulate(() => {
    taken = take_jobs(Space { folder: ".", memory: 0, workers: 3 }, count, none)
    expect taken.size == count.clamp(1, 3)
    expect taken.flatten().sorted() == List<Size>.filled_by(count, job => job)
  })
}

test "one worker's failure fails the pass" {
  expect take_jobs(Space { folder: ".", memory: 0, workers: 3 }, 9, 4) fails Broken { job: 4 }
}

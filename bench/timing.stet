// The benchmarks' timer.

// What each job has taken and returned, over all the runs.
pub type Times { jobs: Map<Text, Job> = Map() }

type Job { time: Duration = 0s, results: Int = 0 }

pub fn Times.new() -> Times { Times {} }

// Times a run of calls, each of which returns how many results it had.
pub fn Times.run<E>(edit self, job: Str, calls: Size, call: fn(Size) -> Size fails E) fails E {
  start = Clock.monotonic()
  var results = 0
  for at in 0..calls { results += call(at) }
  @add(job, start, results)
}

// Adds a job that began at `start` and has just ended.
pub fn Times.add(edit self, job: Str, start: MonotonicTime, results: Int) {
  time = Clock.monotonic() - start
  edit total = @jobs.get_or_insert(job, Job {})
  total.time += time
  total.results += results
}

// Prints the average for one run.
pub fn Times.print(self, title: Str, run_count: Int = 1) {
  Console.print(title)
  var all = 0s
  for name, job in @jobs {
    Console.print("  {name}: {job.time / run_count}, {job.results / run_count} results")
    all += job.time
  }

  Console.print("  in all: {all / run_count}")
}

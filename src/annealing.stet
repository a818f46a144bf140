// One run of simulated annealing. It makes one small change at a time, and at first often keeps a
// change for the worse, so as not to settle on the first fair answer.
import random { Rng }
import ./candidate { Pair, Request }
import ./changes { Choices }

// These were tuned, along with Score.blend, on requests that a pile can only just meet. A careful
// run starts cooler, so as to keep most of the pair that it goes on from.
const first_temperature = 0.5
const first_careful_temperature = 0.1
const last_temperature = 0.02

// A quick run steers by contact at the tips alone. A careful one works out the touching stress too,
// and ends early if that reaches its limit of work.
pub type Mode = quick | careful(work_limit: Int)

pub data Run {
  request: read Request,
  choices: Choices,
  taste: F64,  // How much say a pair's drawbacks have. See Score.blend.
}

// Returns the best pair that the run passes through.
pub fn Run.anneal(self, start: Pair, steps: Size, mode: Mode, edit rng: Rng) -> Pair {
  claim terminates  // So do the two solvers, which it calls.

  is_careful = mode is :careful(_)
  hottest = if is_careful { first_careful_temperature } else { first_temperature }
  var pair = start, best = start, work = 0

  for step in 0..steps {
    var next = changes.neighbor(@request, @choices, pair, edit rng) else continue
    var progress = F64(step) / F64(steps)
    if mode is :careful(work_limit) { progress = max(progress, F64(work) / F64(work_limit)) }
    if progress >= 1.0 { break }

    temperature = hottest * (last_temperature / hottest).pow(progress)
    worst_kept = pair.score.blend(@taste) - temperature * rng.float().ln()

    // A pair that would be passed over anyway needn't be solved.
    if is_careful and (next.rank() < best.rank() or next.score.blend(@taste) < worst_kept) {
      solved = @request.solve_touching(next)
      work += solved.work
      next = solved.pair
    }

    if next.rank() < best.rank() { best = next }
    if next.score.blend(@taste) < worst_kept { pair = next }
  }

  best
}

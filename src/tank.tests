import concurrency_check { Call, Timing }
import cores

test "the tank gives down to its reserve and no further" with Tank = Contents(100, 30) {
  expect request(50) == :granted(50)
  expect request(21) == :refused(20)
  expect request(20) == :granted(30)
  expect request(1) == :refused(0)
  expect request(0) == :granted(30)
}

test "a tank that starts below its reserve gives nothing" with Tank = Contents(10, 30) {
  expect request(1) == :refused(0)
  expect request(Int.max_value()) == :refused(0)
  expect request(0) == :granted(10)
}

// Small amounts make the skids compete for the last few grams.
type Few = Int where 0 <= it <= 12
type Requests = List<Few> where it.size <= 4

// The spec's tank, taking one request at a time.
fn model_fits(edit level: Int, reserve: Int, call: Call<Few, Answer>) -> Bool {
  if call.request > 0 and level - call.request < reserve {
    return call.result == :refused(max(level - reserve, 0))
  }

  level -= call.request
  call.result == :granted(level)
}

// Each skid has a core to itself, so that another can cut in between any two calls of the tank.
test "requests made at once are answered as if made one at a time" (
  level: Few,
  reserve: Few,
  skids: [Requests; 3],
) {
  start = 2 * level
  with Tank = Contents(start, reserve) {
    calls = concurrency_check.merge(cores.map(skids, requests => {
      requests.map(grams => concurrency_check.call(grams, Timing {}, asked => request(asked)))
    }))

    expect calls.all(call => call.result is not none)
    expect concurrency_check.find_violation(start, calls, (model, call) => {
      model_fits(edit model, reserve, call)
    }) is none

    granted = calls.filter(call => call.result is some(:granted(_))).sum(call => call.request)
    expect Tank.gauge().level == start - granted
    expect granted == 0 or Tank.gauge().level >= reserve
  }
}

test "of three skids that want the last propane, exactly one gets it" with Tank = Contents(15, 5) {
  simulate(only: [], () => {
    answers = cores.map([10, 10, 10], grams => request(grams))
    expect answers.count(answer => answer == :granted(5)) == 1
    expect answers.count(answer => answer == :refused(0)) == 2
  })
}

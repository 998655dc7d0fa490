import big
import concurrency_check { Call, Timing }
import cores
import ./delivery { Docket }

test "the tank gives down to its reserve and no further" with Tank = Contents(100, 30) {
  expect request(50, 50) == :granted(50, 50)
  expect request(21, 21) == :refused(20)
  expect request(20, 20) == :granted(20, 30)
  expect request(1, 1) == :refused(0)
  expect request(0, 0) == :granted(0, 30)
}

test "a request gets as much as it wants or the tank can spare, but never less than it needs"
    with Tank = Contents(100, 30) {
  expect request(10, 40) == :granted(40, 60)
  expect request(31, 40) == :refused(30)
  expect request(each(10, 30), each(30, 31, Int.max_value())) == :granted(30, 30)
}

test "a tank that starts below its reserve gives nothing" with Tank = Contents(10, 30) {
  expect request(1, 1) == :refused(0)
  expect request(Int.max_value(), Int.max_value()) == :refused(0)
  expect request(0, 0) == :granted(0, 10)
}

fn deliver(docket: Docket, grams: Grams, line: Int) -> Receipt {
  Tank.receive(Delivery { docket, grams: big.Nat.from_u64(u64(grams)) }, line)
}

test "a delivery goes in whole or not at all, and a docket only once"
    with Tank = Contents(10, 30, 100) {
  expect deliver("D-7", 50, 1) == :accepted(60)
  expect deliver("D-8", 41, 2) == :no_room(40)
  expect deliver("d-7", 41, 3) == :repeated(1)
  expect deliver("d-8", 40, 4) == :accepted(100)
  expect request(70, 70) == :granted(70, 30)
  expect deliver("D-8", 1, 5) == :repeated(4)
  expect Tank.books() == Books { start: 10, delivered: 90, granted: 70, level: 30 }
}

test "the books are exact past the largest Int" with Tank = Contents(0, 0, Int.max_value()) {
  most = Int.max_value()
  for line in 1..=3 {
    expect deliver("D-{line}", most, line) == :accepted(most)
    expect request(most, most) == :granted(most, 0)
  }

  expect Tank.books().delivered == 3 * i128(most) and Tank.books().granted == 3 * i128(most)
  grams = big.Nat.from_u64(1).shl(each(63, 64, 200))
  expect Tank.receive(Delivery { docket: "D-4", grams }, 4) == :no_room(most)
}

// Small amounts make the skids compete for the last few grams.
type Few = Int where 0 <= it <= 12
data Request { needed: Few, extra: Few }
type Requests = List<Request> where it.size <= 4

fn send(asked: Request) -> Answer { request(asked.needed, asked.needed + asked.extra) }

// The spec's tank, taking one request at a time, and giving what's extra a gram at a time.
fn model_answer(edit level: Int, reserve: Int, asked: Request) -> Answer {
  if asked.needed > 0 and level - asked.needed < reserve {
    return :refused(max(level - reserve, 0))
  }

  var grams: Int = asked.needed
  while grams < asked.needed + asked.extra and level - grams > reserve { grams += 1 }
  level -= grams
  :granted(grams, level)
}

// Each skid has a core to itself, so that another can cut in between any two calls of the tank.
test "requests made at once are answered as if made one at a time" (
  level: Few,
  reserve: Few,
  skids: [Requests; 3],
) {
  start = 2 * level
  with Tank = Contents(start, reserve) {
    calls = concurrency_check.merge(cores.map(skids, requests => {
      requests.map(asked => concurrency_check.call(asked, Timing {}, made => send(made)))
    }))

    expect calls.all(call => call.result is not none)
    expect concurrency_check.find_violation(start, calls, (model, call) => {
      call.result == model_answer(edit model, reserve, call.request)
    }) is none

    granted = calls.sum(call => if call.result is some(:granted(grams, _)) { grams } else { 0 })
    expect Tank.gauge().level == start - granted
    expect granted == 0 or Tank.gauge().level >= reserve
  }
}

test "of three skids that want the last propane, exactly one gets it" with Tank = Contents(15, 5) {
  simulate(only: [], () => {
    answers = cores.map([10, 10, 10], grams => request(grams, grams))
    expect answers.count(answer => answer == :granted(10, 5)) == 1
    expect answers.count(answer => answer == :refused(0)) == 2
  })
}

test "of three skids that want more than they need, the second gets what's left"
    with Tank = Contents(22, 5) {
  simulate(only: [], () => {
    answers = cores.map([10, 10, 10], wanted => request(6, wanted))
    expect answers.has(:granted(10, 12))
      and answers.has(:granted(7, 5))
      and answers.has(:refused(0))
  })
}

type DocketIndex = Int where 0 <= it <= 3
type Action = ask(Request) | bring(DocketIndex, Few)
type Actions = List<Action> where it.size <= 4
type Reply = answer(Answer) | receipt(Receipt)
data ModelTank { level: Int, dockets: List<Int> = [] }

// These are two dockets, each in two spellings. A delivery gives its docket's number as its line.
fn perform(action: Action) -> Reply {
  match action {
    :ask(asked) => :answer(send(asked))
    :bring(index, grams) => :receipt(deliver(["a", "A", "b", "B"][index], grams + 1, index / 2))
  }
}

// A tank that takes one action at a time, with a reserve of 5 g and a capacity of 20 g.
fn model_reply(edit model: ModelTank, action: Action) -> Reply {
  match action {
    :ask(asked) => :answer(model_answer(edit model.level, 5, asked))
    :bring(index, grams) => {
      if model.dockets.has(index / 2) { return :receipt(:repeated(index / 2)) }
      if model.level + grams + 1 > 20 { return :receipt(:no_room(20 - model.level)) }
      model.dockets.push(index / 2)
      model.level += grams + 1
      :receipt(:accepted(model.level))
    }
  }
}

test "deliveries and requests made at once are answered as if made one at a time" (
  start: Few,
  callers: [Actions; 3],
) {
  with Tank = Contents(start, 5, 20) {
    calls = concurrency_check.merge(cores.map(callers, actions => {
      actions.map(action => concurrency_check.call(action, Timing {}, made => perform(made)))
    }))

    expect concurrency_check.find_violation(ModelTank { level: start }, calls, (model, call) => {
      call.result == model_reply(edit model, call.request)
    }) is none
  }
}

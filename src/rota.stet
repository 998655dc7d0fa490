// Has the skids whose feeds are plain files take turns, in rounds of one answer each. A file's next
// line is sure to come, so the others can wait for it, however slow its disk is.
import tasks

const round_ended = tasks.Notify.new()

// Every skid is a member from the start, so that none can get ahead while another's feed is opened.
pub type Rounds { members: Int, turns_taken: Int = 0, number: Int = 0 }

pub fn Rounds.new(members: Int) -> Rounds { Rounds { members } }

fn Rounds.current(self) -> Int { @number }

fn Rounds.count_turn(edit self) {
  @turns_taken += 1
  @end_if_complete()
}

fn Rounds.leave(edit self) {
  @members -= 1
  @end_if_complete()
}

fn Rounds.end_if_complete(edit self) {
  if @turns_taken < @members { return }
  (@turns_taken, @number) = (0, @number + 1)
  round_ended.wake_all()
}

pub shared port Rota = Rounds { current, count_turn, leave }

// A skid's place in the rota. Once it's dropped, nobody waits for that skid.
pub unique type Place {} cleanup Rota.leave()

// Each skid takes its place just once.
pub fn Place.new() -> Place { Place {} }

// Gives up the place now, without waiting for it to be dropped.
pub fn Place.leave(take self) {}

// Waits until every other member has had its turn in this round, or has left.
pub fn Place.end_turn(self) {
  round = Rota.current()
  Rota.count_turn()

  // Even the last member gives way, for the sake of the pipes.
  _ = tasks.sleep(0s)
  _ = round_ended.wait_until(() => Rota.current() != round)
}

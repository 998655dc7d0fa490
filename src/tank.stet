// The one propane tank that all the skids draw from.
import ./delivery { Delivery }
import ./gas { Grams }

pub type Contents {
  start: Grams,
  reserve: Grams,
  capacity: Grams?,
  level: Grams,
  delivered: i128 = 0,
  granted: i128 = 0,
  accepted: Map<Text, Int> = Map(),  // the line of each accepted docket, by its lower case
}
  claim @level == @start + @delivered - @granted
  claim if @capacity is some(most) { @level <= most }
  // A tank that starts below its reserve gives nothing until it's above that.
  claim @level >= @reserve or @granted == 0
  // The settings stay as they were, and no docket is forgotten.
  claim every method {
    @start == old @start
      and @reserve == old @reserve
      and @capacity == old @capacity
      and every docket, line in old @accepted { @accepted.get(docket) == some(line) }
  }

pub fn Contents.new(level: Grams, reserve: Grams, capacity: Grams? = none) -> Contents {
  require if capacity is some(most) { level <= most }
  claim result.level == level and result.reserve == reserve and result.capacity == capacity
  claim result.start == level and result.delivered == 0 and result.granted == 0
  claim result.accepted.is_empty()

  Contents { start: level, reserve, capacity, level }
}

pub data Gauge { level: Grams, spare: Grams }

fn Contents.gauge(self) -> Gauge {
  claim result.level == @level and result.spare == max(@level - @reserve, 0)

  Gauge { level: @level, spare: @spare() }
}

pub data Books { start: Grams, delivered: i128, granted: i128, level: Grams }

fn Contents.books(self) -> Books {
  claim result == Books { start: @start, delivered: @delivered, granted: @granted, level: @level }
  claim result.level == result.start + result.delivered - result.granted

  Books { start: @start, delivered: @delivered, granted: @granted, level: @level }
}

fn Contents.spare(self) -> Grams { max(@level - @reserve, 0) }

fn Contents.withdraw(edit self, grams: Grams) {
  require grams <= @spare()
  claim @level == old @level - grams and @reserve == old @reserve
  claim @granted == old @granted + grams
  claim grams == 0 or @level >= @reserve

  @level -= grams
  @granted += grams
}

pub type Receipt = accepted(level: Grams) | repeated(line: Int) | no_room(room: Grams)

// Takes in all of the delivery at this line, or nothing. A tank with no capacity has no room.
fn Contents.receive(edit self, load: Delivery, line: Int) -> Receipt {
  spec key = load.docket.lower_ascii()
  spec space = if old @capacity is some(most) { most - old @level } else { 0 }
  claim match result {
    :accepted(level) => not (old @accepted).has(key)
      and @accepted.get(key) == some(line)
      and level == @level == old @level + load.grams.value()
      and @delivered == old @delivered + load.grams.value()
    :repeated(first) => (old @accepted).get(key) == some(first)
    :no_room(room) => not (old @accepted).has(key) and room == space < load.grams.value()
  }

  // A refusal changes nothing, and no delivery uses up another's docket.
  claim result is :accepted(_) or identical(self, old self)
  claim every other: Text {
    other == key or @accepted.has(other) == (old @accepted).has(other)
  }

  docket = load.docket.lower_ascii()
  if @accepted.get(docket) is some(first) { return :repeated(first) }

  room = (@capacity else @level) - @level
  grams = load.grams.to_u64() else return :no_room(room)
  if grams > u64(room) { return :no_room(room) }

  @accepted[docket] = line
  @level += Int(grams)
  @delivered += grams
  :accepted(@level)
}

pub locked port Tank = Contents { gauge, books, withdraw, receive }

// A grant comes with its grams and the level that it left, and a refusal with what the tank had
// above its reserve.
pub type Answer = granted(grams: Grams, level: Grams) | refused(spare: Grams)

// Takes as much of `wanted` as the tank can spare, or nothing if that's less than `needed`.
pub fn request(needed: Grams, wanted: Grams) -> Answer {
  require needed <= wanted
  claim before Tank.withdraw(taken) { needed <= taken <= wanted }
  claim if result is :granted(grams, _) { Tank.withdraw(grams) called }
  claim Tank.withdraw.calls.size == if result is :granted(_, _) { 1 } else { 0 }
  claim last Tank.gauge returned gauge and (result is :granted(_, _)) == (needed <= gauge.spare)
  claim last Tank.gauge returned gauge and match result {
    :granted(grams, level) => grams == min(wanted, gauge.spare) and level == gauge.level - grams
    :refused(spare) => spare == gauge.spare
  }

  atomic Tank {
    gauge = Tank.gauge()
    if needed > gauge.spare { return :refused(gauge.spare) }
    grams = min(wanted, gauge.spare)
    Tank.withdraw(grams)
    :granted(grams, gauge.level - grams)
  }
}

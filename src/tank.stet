// The one propane tank that all the skids draw from.
import ./gas { Grams }

pub type Contents { start: Grams, reserve: Grams, level: Grams, granted: i128 = 0 }
  claim @level == @start - @granted
  // A tank that starts below its reserve gives nothing.
  claim @level >= @reserve or @granted == 0

pub fn Contents.new(level: Grams, reserve: Grams) -> Contents {
  claim result.level == level and result.reserve == reserve
  claim result.start == level and result.granted == 0

  Contents { start: level, reserve, level }
}

pub data Gauge { level: Grams, spare: Grams }

fn Contents.gauge(self) -> Gauge {
  claim result.level == @level and result.spare == max(@level - @reserve, 0)

  Gauge { level: @level, spare: @spare() }
}

pub data Books { start: Grams, granted: i128, level: Grams }

fn Contents.books(self) -> Books {
  claim result == Books { start: @start, granted: @granted, level: @level }
  claim result.level == result.start - result.granted

  Books { start: @start, granted: @granted, level: @level }
}

fn Contents.spare(self) -> Grams { max(@level - @reserve, 0) }

fn Contents.withdraw(edit self, grams: Grams) {
  require grams <= @spare()
  claim @level == old @level - grams and @reserve == old @reserve
  claim @granted == old @granted + grams
  claim grams == 0 or @level >= @reserve

  @level -= grams
  @granted += grams
}

pub locked port Tank = Contents { gauge, books, withdraw }

// A grant comes with the level that it left, and a refusal with what the tank had above its
// reserve.
pub type Answer = granted(level: Grams) | refused(spare: Grams)

// Takes all of `grams` from the tank, or nothing.
pub fn request(grams: Grams) -> Answer {
  claim before Tank.withdraw(taken) { taken == grams }
  claim Tank.withdraw.calls.size == if result is :granted(_) { 1 } else { 0 }
  claim last Tank.gauge returned gauge and (result is :granted(_)) == (grams <= gauge.spare)
  claim last Tank.gauge returned gauge and match result {
    :granted(level) => level == gauge.level - grams
    :refused(spare) => spare == gauge.spare
  }

  atomic Tank {
    gauge = Tank.gauge()
    if grams > gauge.spare { return :refused(gauge.spare) }
    Tank.withdraw(grams)
    :granted(gauge.level - grams)
  }
}

// Reads one skid's feed, asks the tank for what each reading needs and logs its answer.
import io
import semaphore
import tasks
import ./feed
import ./gas { Batch, Grams, Seconds }
import ./input
import ./lines { Line, Lines, Source }
import ./logbook { Entry, LogLost, log }
import ./low_mark { warning_after }
import ./plant { Skid }
import ./rota { Place }
import ./skid { describe, enrich }
import ./totals { Totals }

// Returns whether the feed was sound. One that breaks stops only its own skid.
pub fn run(skid: Skid, seconds: Seconds, low: Grams?, feed_path: Path) -> Bool {
  // Each batch is the reading just taken from this feed, and is dosed with this skid's settings.
  claim before io.open(path) { path == feed_path }
  claim before enrich(dosed, batch) {
    dosed == skid
      and batch.seconds == seconds
      and last feed.parse_reading returned reading
      and batch.reading == reading
  }

  is_sound = answer_feed(skid, seconds, low, feed_path) catch e {
    match e {
      LogLost(lost) => fail lost
      tasks.CancelReason(reason) => fail reason
      feed.Empty(_) => log("{skid.name}: stopped: its feed was empty")
      feed.WrongHeader(problem) => log("{skid.name}: stopped: {problem}")
      // If the read was only canceled, so is this entry.
      io.Error(problem) => log("{skid.name}: stopped: {problem}")
    }

    return false
  }

  log("{skid.name}: stopped: its feed has ended")
  is_sound
}

// The skid is out of the rota by the time that this returns or fails.
fn answer_feed(skid: Skid, seconds: Seconds, low: Grams?, feed_path: Path) -> Bool {
  place = Place()
  var opened = input.open(feed_path)
  match edit opened {
    :plain_file(snapshot) => answer_lines(skid, seconds, low, edit snapshot, () => place.end_turn())
    :pipe(pipe) => {
      // A pipe may stay silent, so nobody waits for its turn.
      place.leave()
      answer_lines(skid, seconds, low, edit pipe, () => { _ = tasks.sleep(0s) })
    }
  }
}

// Returns whether every line after the header was a valid reading.
fn answer_lines(
  skid: Skid,
  seconds: Seconds,
  low: Grams?,
  edit source: any Source,
  give_way: fn(),
) -> Bool {
  var lines = Lines(), is_sound = true
  feed.check_header(lines.next_even_if_blank(edit source) else fail feed.Empty {})
  while lines.next(edit source) is some(next) {
    if not answer_line(skid, seconds, low, next.number, next.line) { is_sound = false }

    // A skid with a backlog mustn't empty the tank before the others have had a turn.
    give_way()
  }

  is_sound
}

// Logs a grant or a refusal for one line of a feed, and returns whether it was a valid reading.
fn answer_line(skid: Skid, seconds: Seconds, low: Grams?, line_number: Int, line: Line) -> Bool {
  // A valid reading gets one request, which is logged before the log's permit is released.
  claim semaphore.with_permit.calls.size == 1
  claim enrich.calls.size <= 1
  claim if succeeds and result { enrich called }
  claim if succeeds { io.write_stdout returned _ }
  claim after enrich(_, _) returned _ { logbook.write called }

  // The entry names this skid and line, and describes the outcome that the request had.
  claim before describe(outcome, batch) {
    last enrich(_, dosed) returned answered and outcome == answered and batch == dosed
  }

  claim before logbook.write(entry) {
    if logbook.write called {
      last enrich returned outcome and warning_after(outcome, low) == some(entry)
    } else if enrich called {
      last describe returned words and entry == "{skid.name} line {line_number}: {words}"
    }
  }

  // A warning that's due is the one entry that follows it.
  claim if succeeds and last enrich returned outcome {
    logbook.write.calls.size == if warning_after(outcome, low) is none { 1 } else { 2 }
  }

  // The line is counted once, for this skid, as what it was.
  claim if succeeds {
    Totals.count_grant.calls.size + Totals.count_refusal.calls.size == 1
  }

  claim after enrich(_, _) returned :granted(_, _) { Totals.count_grant called }
  claim before Totals.count_grant(name, counted) {
    name == skid.name
      and last enrich returned outcome
      and outcome is :granted(grams, _)
      and counted == grams
  }

  claim before Totals.count_refusal(name) {
    name == skid.name and every enrich(_, _) returned outcome { outcome is not :granted(_, _) }
  }

  label = "{skid.name} line {line_number}"
  reading = feed.parse_reading(line) catch e {
    logbook.record(() => {
      Totals.count_refusal(skid.name)
      Entry { text: "{label}: refused: bad reading: {e.reason}" }
    })

    return false
  }

  batch = Batch { reading, seconds }
  logbook.record(() => {
    outcome = enrich(skid, batch)
    match outcome {
      :granted(grams, _) => Totals.count_grant(skid.name, grams)
      :unreachable(_) | :tank_too_low(_, _) => Totals.count_refusal(skid.name)
    }

    Entry { text: "{label}: {describe(outcome, batch)}", warning: warning_after(outcome, low) }
  })

  true
}

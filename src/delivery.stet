// A tanker's delivery, which is a line such as `D-7,5000`.
import big
import ./lines { Line }

const docket_characters = ascii_set_where(c => c is 'a'..='z' | 'A'..='Z' | '0'..='9' | '-')

pub type Docket = Text where it.size > 0 and it.bytes.all(c => docket_characters.has(c))

// An amount that no tank could hold is still a delivery, and is refused for want of room.
pub data Delivery { docket: Docket, grams: big.Nat }

pub data BadDelivery { reason: Text }

pub fn parse(line: Line) -> Delivery {
  // Part of a line can look like a smaller delivery.
  claim if succeeds { line is :whole(_) and not result.grams.is_zero() }

  text = line.whole_text() catch e { fail BadDelivery { reason: e.reason } }
  cells = text.split(',').list()
  [first, second] = cells else fail BadDelivery { reason: "the line must be DOCKET,GRAMS" }
  docket = Docket.of(first.trim())
    else fail BadDelivery { reason: "the docket must be made of ASCII letters, digits and -" }
  if big.Nat.parse_decimal(second.trim(), lines.max_bytes) is some(grams) and not grams.is_zero() {
    return Delivery { docket, grams }
  }

  fail BadDelivery { reason: "the grams must be a whole number above zero" }
}

// The ways in which a simulated relay can malfunction. One relay may have several.
import ./notice { Kind, Notice }
import ./route { RelayId }
import ./siren { Message }

// Garbling writes a fixed value, so two relays can be made to tell the same lie.
pub type Fault =
  | silent
  | garbles_text(Text)
  | garbles_area(Text)
  | garbles_number(Int)
  | garbles_kind(Kind)
  | hides_route
  | holds_warnings(Duration)
  | forges(at: Duration, Notice)

pub data Outgoing { at: Duration, message: Message }

// A silent relay still sends its forgeries, so it mustn't have any.
pub spec fn sends_nothing(faults: [Fault]) -> Bool {
  (any fault in faults { fault is :silent })
    and every fault in faults { fault is not :forges(_, _) }
}

// Returns what a relay with these faults sends, where a healthy one would have sent `honest`.
pub fn distort(faults: [Fault], take honest: Outgoing) -> Outgoing? {
  claim if sends_nothing(faults) { result is none }

  var sent = honest
  for fault in faults {
    match fault {
      :silent => return none
      :garbles_text(text) => sent.message.notice.text = text
      :garbles_area(area) => sent.message.notice.area = area
      :garbles_number(number) => sent.message.notice.number = number
      :garbles_kind(kind) => sent.message.notice.kind = kind
      :hides_route => sent.message.crossed.clear()
      :holds_warnings(delay) => if sent.message.notice.kind == :warning { sent.at += delay }
      :forges(_, _) => {}
    }
  }

  sent
}

// Returns what a relay with these faults sends unprompted. It sends each forgery once for each of
// `alibis`, as if it had come through that relay, so that the copies look independent.
pub fn forgeries(faults: [Fault], alibis: [RelayId]) -> List<Outgoing> {
  claim if sends_nothing(faults) { result.is_empty() }

  var forged = List<Outgoing>()
  for fault in faults {
    :forges(at, notice) = fault else continue
    for alibi in alibis {
      forged.push(Outgoing { at, message: Message { notice, crossed: [alibi] } })
    }

    // It also pretends to have heard the source itself.
    forged.push(Outgoing { at, message: Message { notice, crossed: [] } })
  }

  forged
}

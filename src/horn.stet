// When a siren acts on the notices that it accepted. A horn has no effect on the radio, so its
// waits are worked out after the run.
import ./siren { Acceptance }

// `cause` is a position among the siren's acceptances. The time is an Int because a long wait may
// end past the largest Duration, and a sum of those would be clamped.
pub data Event { micros: Int, cause: Size }

// Lists what it did about its own area's notices, by time and then in the order of acceptance.
pub fn timeline(accepted: [Acceptance], delay: Duration) -> List<Event> {
  var events = List<Event>()
  for cause, acceptance in accepted {
    match acceptance.effect {
      :sounded => {
        due = acceptance.at.micros() + delay.micros()
        if not is_cancelled_before(accepted, cause, due) {
          events.push(Event { micros: due, cause })
        }
      }
      :silenced | :superseded => events.push(Event { micros: acceptance.at.micros(), cause })
      :other_area => {}
    }
  }

  events.sort_by(event => (event.micros, event.cause))
  events
}

// To sound after this would undo the cancellation. One that was ignored as outdated counts too: it
// can't stop the newer warning, but it still ends this one.
fn is_cancelled_before(accepted: [Acceptance], warning: Size, due: Int) -> Bool {
  for later in accepted[warning + 1..] {
    if later.at.micros() >= due { break }
    if later.notice.kind == :cancellation and later.notice.supersedes(accepted[warning].notice) {
      return true
    }
  }

  false
}

// When a siren acts on the notices that it accepted. A horn has no effect on the radio, so its
// waits are worked out after the run.
import ./scenario { Scenario, numbers_agree_with_times }
import ./siren { Acceptance, Siren }
import ./notice { Notice }

// `cause` is a position among the siren's acceptances. The time is an Int because a long wait may
// end past the largest Duration, and a sum of those would be clamped.
pub data Event { micros: Int, cause: Size }

// Lists what it did about its own area's notices, by time and then in the order of acceptance.
pub fn timeline(siren: Siren, delay: Duration) -> List<Event> {
  proved require siren.accepted_in_time_order()
  claim is_timeline(siren, delay, result)

  accepted = siren.accepted
  var events = List<Event>()
  for cause, acceptance in accepted {
    invariant every event in events {
      event.cause < cause
        and is_on_time(accepted, delay, event)
        and is_acted_on(accepted, delay, event.cause)
    }

    invariant every earlier in 0..cause {
      if is_acted_on(accepted, delay, earlier) {
        any event in events { event.cause == earlier }
      }
    }

    invariant events.all_distinct(event => event.cause)

    match acceptance.effect {
      :sounded => {
        due = acceptance.at.micros() + delay.micros()
        if not is_cancelled_before(siren, cause, due) { events.push(Event { micros: due, cause }) }
      }
      :silenced | :superseded => events.push(Event { micros: acceptance.at.micros(), cause })
      :other_area => {}
    }
  }

  events.sort_by(event => (event.micros, event.cause))
  events
}

// To sound after this would undo the cancellation. One that was ignored as outdated counts too: it
// can't stop the newer warning, but it still ends this one.
fn is_cancelled_before(siren: Siren, warning: Size, due: Int) -> Bool {
  proved require siren.accepted_in_time_order(), warning < siren.accepted.size
  proved require siren.accepted[warning].notice.kind == :warning
  claim result == any later in warning + 1..siren.accepted.size {
    siren.accepted[later].at.micros() < due
      and cancels(siren.accepted[later].notice, siren.accepted[warning].notice)
  }

  waiting = siren.accepted[warning].notice
  for later in siren.accepted[warning + 1..] {
    if later.at.micros() >= due { break }
    if later.notice.kind == :cancellation and later.notice.supersedes(waiting) { return true }
  }

  false
}

// Each acceptance that's acted on has one event, at the right time and in the right place.
pub spec fn is_timeline(siren: Siren, delay: Duration, events: [Event]) -> Bool {
  (every event in events {
    is_on_time(siren.accepted, delay, event) and is_acted_on(siren.accepted, delay, event.cause)
  })
    and (every cause in 0..siren.accepted.size {
      if is_acted_on(siren.accepted, delay, cause) {
        any event in events { event.cause == cause }
      }
    })
    and events.all_distinct(event => event.cause)
    and events.sorted((one, other) => (one.micros, one.cause) < (other.micros, other.cause))
}

// Only a sounding waits, and it waits for exactly the delay.
spec fn is_on_time(accepted: [Acceptance], delay: Duration, event: Event) -> Bool {
  acceptance = accepted.get(event.cause) else return false
  wait = if acceptance.effect == :sounded { delay } else { 0s }
  event.micros == acceptance.at.micros() + wait.micros()
}

spec fn is_acted_on(accepted: [Acceptance], delay: Duration, cause: Int) -> Bool {
  acceptance = accepted.get(cause) else return false
  match acceptance.effect {
    :sounded => not any later in cause + 1..accepted.size {
      accepted[later].at.micros() < acceptance.at.micros() + delay.micros()
        and cancels(accepted[later].notice, acceptance.notice)
    }
    :silenced | :superseded => true
    :other_area => false
  }
}

spec fn cancels(all_clear: Notice, warning: Notice) -> Bool {
  all_clear.kind == :cancellation
    and all_clear.area == warning.area
    and all_clear.number >= warning.number
}

// The first harm: a horn that starts after the all clear, for a warning that the all clear covers
// or that was issued before it.
pub proof fn no_wait_undoes_a_cancellation(
  plan: Scenario,
  siren: Siren,
  delay: Duration,
  events: [Event],
) {
  require is_timeline(siren, delay, events), numbers_agree_with_times(plan.issues)
  claim every event in events {
    warning = siren.accepted[event.cause]
    every all_clear in siren.accepted {
      if warning.effect == :sounded
          and all_clear.notice.kind == :cancellation
          and all_clear.notice.area == siren.area
          and all_clear.at.micros() < event.micros {
        warning.notice.number > all_clear.notice.number
          and not plan.is_issued_before(warning.notice, all_clear.notice)
      }
    }
  }
}

// The second: a siren that's called SOUNDING or quiet, though its events leave it the other way.
pub proof fn horn_ends_as_reported(siren: Siren, delay: Duration, events: [Event]) {
  require is_timeline(siren, delay, events), siren.accepted_in_time_order(), delay >= 0s
  claim siren.is_sounding() == any at, start in events {
    siren.accepted[start.cause].effect == :sounded and every later in at + 1..events.size {
      siren.accepted[events[later].cause].effect != :silenced
    }
  }
}

// With no delay, it acts on each notice for its area as it accepts it, and in that order.
pub proof fn no_delay_changes_nothing(siren: Siren, events: [Event]) {
  require is_timeline(siren, 0s, events), siren.accepted_in_time_order()
  claim every cause, acceptance in siren.accepted {
    (acceptance.effect != :other_area) == any event in events {
      event.cause == cause and event.micros == acceptance.at.micros()
    }
  }

  claim every at in 1..events.size { events[at - 1].cause < events[at].cause }
}

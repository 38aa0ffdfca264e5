// When a siren acts on the notices that it accepted. A horn has no effect on the radio, so its
// waits are worked out after the run.
import ./scenario { Scenario, numbers_agree_with_times }
import ./siren { Acceptance, Effect, Siren }
import ./notice { Notice }

// `cause` is a position among the siren's acceptances. The time is an Int because a long wait may
// end past the largest Duration, and a sum of those would be clamped.
pub data Event { micros: Int, cause: Size, effect: Effect }

// Lists what it did about its own area's notices, by time and then in the order of acceptance.
pub fn timeline(siren: Siren, delay: Duration) -> List<Event> {
  proved require siren.accepted_in_time_order()
  claim is_timeline(siren, delay, result)

  var events = schedule(siren, delay)
  var start: Size? = none  // The event that started the warning that the horn is sounding.
  spec planned = events
  for at in 0..events.size {
    invariant every later in at..events.size { events[later].effect == planned[later].effect }
    invariant every earlier in 0..at { has_right_effect(siren.accepted, events, earlier) }
    invariant if start is some(index) { lasts_until(events, index, at) }
    invariant every index in 0..at {
      if lasts_until(events, index, at) { start == index }
    }

    notice = siren.accepted[events[at].cause].notice
    if start is some(index) and covers(notice, siren.accepted[events[index].cause].notice) {
      events[at].effect = :silenced
    }

    match events[at].effect {
      :sounded => start = at
      :silenced => start = none
      :superseded | :other_area => {}
    }
  }

  events
}

// Puts the events in order, each with the effect that it would have had with no delay.
fn schedule(siren: Siren, delay: Duration) -> List<Event> {
  proved require siren.accepted_in_time_order()
  claim is_schedule(siren, delay, result)
  claim every event in result { event.effect == siren.accepted[event.cause].effect }

  accepted = siren.accepted
  var events = List<Event>()
  for cause, acceptance in accepted {
    invariant every event in events {
      event.cause < cause
        and event.effect == accepted[event.cause].effect
        and is_on_time(accepted, delay, event)
        and is_acted_on(accepted, delay, event.cause)
    }

    invariant every earlier in 0..cause {
      if is_acted_on(accepted, delay, earlier) {
        any event in events { event.cause == earlier }
      }
    }

    invariant events.all_distinct(event => event.cause)

    effect = acceptance.effect
    match effect {
      :sounded => {
        due = acceptance.at.micros() + delay.micros()
        if not is_cancelled_before(siren, cause, due) {
          events.push(Event { micros: due, cause, effect })
        }
      }
      :silenced | :superseded =>
        events.push(Event { micros: acceptance.at.micros(), cause, effect })
      :other_area => {}
    }
  }

  events.sort_by(event => (event.micros, event.cause))
  events
}

// To sound after this would undo the cancellation. One that was ignored as outdated counts too: it
// can't stop the newer warning, but it still ends this one.
fn is_cancelled_before(siren: Siren, warning: Size, due: Int) -> Bool {
  proved require siren.accepted_in_time_order(), warning < siren.accepted.size
  proved require siren.accepted[warning].notice.kind == :warning
  claim result == any later in warning + 1..siren.accepted.size {
    siren.accepted[later].at.micros() < due
      and cancels(siren.accepted[later].notice, siren.accepted[warning].notice)
  }

  waiting = siren.accepted[warning].notice
  for later in siren.accepted[warning + 1..] {
    if later.at.micros() >= due { break }
    if covers(later.notice, waiting) { return true }
  }

  false
}

fn covers(notice: Notice, warning: Notice) -> Bool {
  notice.kind == :cancellation and notice.supersedes(warning)
}

pub spec fn is_timeline(siren: Siren, delay: Duration, events: [Event]) -> Bool {
  is_schedule(siren, delay, events)
    and every at in 0..events.size { has_right_effect(siren.accepted, events, at) }
}

// A cancellation is obeyed if it covers the warning that the horn is sounding at that moment. Any
// other event has the effect that it would have had with no delay.
spec fn has_right_effect(accepted: [Acceptance], events: [Event], at: Int) -> Bool {
  event = events.get(at) else return false
  acceptance = accepted.get(event.cause) else return false
  stops_horn = any start in 0..at {
    lasts_until(events, start, at)
      and accepted.get(events[start].cause) is some(warning)
      and cancels(acceptance.notice, warning.notice)
  }

  event.effect == if stops_horn { :silenced } else { acceptance.effect }
}

// The event at `start` starts a warning, and the horn is still sounding it just before the one at
// `end`, since it has neither started another nor obeyed a cancellation.
spec fn lasts_until(events: [Event], start: Int, end: Int) -> Bool {
  0 <= start < end <= events.size
    and events[start].effect == :sounded
    and every between in start + 1..end { events[between].effect is not :sounded | :silenced }
}

// Each acceptance that's acted on has one event, at the right time and in the right place.
spec fn is_schedule(siren: Siren, delay: Duration, events: [Event]) -> Bool {
  (every event in events {
    is_on_time(siren.accepted, delay, event) and is_acted_on(siren.accepted, delay, event.cause)
  })
    and (every cause in 0..siren.accepted.size {
      if is_acted_on(siren.accepted, delay, cause) {
        any event in events { event.cause == cause }
      }
    })
    and events.all_distinct(event => event.cause)
    and events.sorted((one, other) => (one.micros, one.cause) < (other.micros, other.cause))
}

// Only a sounding waits, and it waits for exactly the delay.
spec fn is_on_time(accepted: [Acceptance], delay: Duration, event: Event) -> Bool {
  acceptance = accepted.get(event.cause) else return false
  wait = if acceptance.effect == :sounded { delay } else { 0s }
  event.micros == acceptance.at.micros() + wait.micros()
}

spec fn is_acted_on(accepted: [Acceptance], delay: Duration, cause: Int) -> Bool {
  acceptance = accepted.get(cause) else return false
  match acceptance.effect {
    :sounded => not any later in cause + 1..accepted.size {
      accepted[later].at.micros() < acceptance.at.micros() + delay.micros()
        and cancels(accepted[later].notice, acceptance.notice)
    }
    :silenced | :superseded => true
    :other_area => false
  }
}

spec fn cancels(all_clear: Notice, warning: Notice) -> Bool {
  all_clear.kind == :cancellation
    and all_clear.area == warning.area
    and all_clear.number >= warning.number
}

// The first harm: a horn that starts after the all clear, for a warning that the all clear covers
// or that was issued before it.
pub proof fn no_wait_undoes_a_cancellation(
  plan: Scenario,
  siren: Siren,
  delay: Duration,
  events: [Event],
) {
  require is_timeline(siren, delay, events), numbers_agree_with_times(plan.issues)
  claim every event in events {
    warning = siren.accepted[event.cause]
    every all_clear in siren.accepted {
      if event.effect == :sounded
          and all_clear.notice.kind == :cancellation
          and all_clear.notice.area == siren.area
          and all_clear.at.micros() < event.micros {
        warning.notice.number > all_clear.notice.number
          and not plan.is_issued_before(warning.notice, all_clear.notice)
      }
    }
  }
}

// The second: a horn that goes on with a warning past an all clear that covers it. By then it has
// stopped, or started another warning.
pub proof fn no_warning_outlasts_its_cancellation(siren: Siren, delay: Duration, events: [Event]) {
  require is_timeline(siren, delay, events)
  claim every at, start in events {
    every all_clear in siren.accepted {
      if start.effect == :sounded
          and cancels(all_clear.notice, siren.accepted[start.cause].notice) {
        any later in at + 1..events.size {
          events[later].effect is :silenced | :sounded
            and events[later].micros <= all_clear.at.micros()
        }
      }
    }
  }
}

// The third: a horn that's stopped in the middle of a warning that nothing has cancelled.
pub proof fn only_its_cancellation_stops_a_warning(siren: Siren, delay: Duration, events: [Event]) {
  require is_timeline(siren, delay, events), siren.accepted_in_time_order(), delay >= 0s
  claim every at, stop in events {
    every start in 0..at {
      if stop.effect == :silenced and lasts_until(events, start, at) {
        cancels(siren.accepted[stop.cause].notice, siren.accepted[events[start].cause].notice)
      }
    }
  }
}

// The fourth: a siren that's called SOUNDING or quiet, though its events leave it the other way.
pub proof fn horn_ends_as_reported(siren: Siren, delay: Duration, events: [Event]) {
  require is_timeline(siren, delay, events), siren.accepted_in_time_order(), delay >= 0s
  claim siren.is_sounding() == any at, start in events {
    start.effect == :sounded
      and every later in at + 1..events.size { events[later].effect != :silenced }
  }
}

// With no delay, it acts on each notice for its area as it accepts it, and in that order.
pub proof fn no_delay_changes_nothing(siren: Siren, events: [Event]) {
  require is_timeline(siren, 0s, events), siren.accepted_in_time_order()
  claim every cause, acceptance in siren.accepted {
    (acceptance.effect != :other_area) == any event in events {
      event.cause == cause and event.micros == acceptance.at.micros()
    }
  }

  claim every at in 1..events.size { events[at - 1].cause < events[at].cause }
  claim every event in events { event.effect == siren.accepted[event.cause].effect }

  prove every at, event in events {
    every other in 0..events.size { (other < at) == (events[other].cause < event.cause) }
  }

  // Whatever outdates a cancellation has already taken the horn from any warning that it covers.
  prove every at, event in events {
    every start in 0..at {
      if siren.accepted[event.cause].effect == :superseded
          and events[start].effect == :sounded
          and cancels(
            siren.accepted[event.cause].notice,
            siren.accepted[events[start].cause].notice,
          ) {
        any between in events[start].cause + 1..event.cause {
          siren.accepted[between].effect is :sounded | :silenced
        }
      }
    }
  }
}

// When a siren acts on the notices that it accepted. A horn has no effect on the radio, so its
// waits are worked out after the run.
import ./scenario { Scenario, numbers_agree_with_times }
import ./siren { Acceptance, Siren }
import ./notice { Notice }

// What a siren does about a notice for its area: it sounds a warning, obeys a cancellation, or
// ignores either as outdated.
pub type Deed = sounded | obeyed | ignored

// `cause` is a position among the siren's acceptances. The time is an Int because a long wait may
// end past the largest Duration, and a sum of those would be clamped.
pub data Event { micros: Int, cause: Size, deed: Deed }

// An event whose deed isn't known yet, since that depends on the events before it.
data Turn { micros: Int, cause: Size }

// Lists what it did about its own area's notices, by time and then in the order of acceptance.
pub fn timeline(siren: Siren, delay: Duration) -> List<Event> {
  proved require siren.accepted_in_time_order()
  claim is_timeline(siren, delay, result)

  turns = schedule(siren, delay)
  var events = List<Event>()
  var start: Size? = none  // The event that started the warning that the horn is sounding.
  for at, turn in turns {
    invariant turns_of(events) == turns[..at]
    invariant every earlier in 0..at { has_right_deed(siren.accepted, events, earlier) }
    invariant if start is some(index) { lasts_until(events, index, at) }
    invariant every index in 0..at {
      if lasts_until(events, index, at) { start == index }
    }

    acceptance = siren.accepted[turn.cause]
    stops_horn =
      start is some(index) and covers(acceptance.notice, siren.accepted[events[index].cause].notice)
    deed = deed_for(acceptance, stops_horn)
    events.push(Event { micros: turn.micros, cause: turn.cause, deed })
    match deed {
      :sounded => start = at
      :obeyed => start = none
      :ignored => {}
    }
  }

  events
}

// Even an outdated cancellation is obeyed if it stops the horn, since the warning that outdated it
// may still be waiting.
fn deed_for(acceptance: Acceptance, stops_horn: Bool) -> Deed {
  if stops_horn { return :obeyed }
  if acceptance.standing == :outdated { return :ignored }
  match acceptance.notice.kind {
    :warning => :sounded
    :cancellation => :obeyed
  }
}

// Says when each acceptance is acted on, in that order. A warning that's cancelled while it waits
// gets no turn.
fn schedule(siren: Siren, delay: Duration) -> List<Turn> {
  proved require siren.accepted_in_time_order()
  claim is_schedule(siren, delay, result)

  accepted = siren.accepted
  var turns = List<Turn>()
  for cause, acceptance in accepted {
    invariant every turn in turns {
      turn.cause < cause
        and is_on_time(accepted, delay, turn)
        and is_acted_on(accepted, delay, turn.cause)
    }

    invariant every earlier in 0..cause {
      if is_acted_on(accepted, delay, earlier) {
        any turn in turns { turn.cause == earlier }
      }
    }

    invariant turns.all_distinct(turn => turn.cause)

    match acceptance.standing {
      :current if acceptance.notice.kind == :warning => {
        due = acceptance.at.micros() + delay.micros()
        if not is_cancelled_before(siren, cause, due) { turns.push(Turn { micros: due, cause }) }
      }
      :current | :outdated => turns.push(Turn { micros: acceptance.at.micros(), cause })
      :other_area => {}
    }
  }

  turns.sort_by(turn => (turn.micros, turn.cause))
  turns
}

// To sound after this would undo the cancellation. One that was ignored as outdated counts too: it
// can't stop the newer warning, but it still ends this one.
fn is_cancelled_before(siren: Siren, warning: Size, due: Int) -> Bool {
  proved require siren.accepted_in_time_order(), warning < siren.accepted.size
  proved require siren.accepted[warning].notice.kind == :warning
  claim result == any later in warning + 1..siren.accepted.size {
    siren.accepted[later].at.micros() < due
      and cancels(siren.accepted[later].notice, siren.accepted[warning].notice)
  }

  waiting = siren.accepted[warning].notice
  for later in siren.accepted[warning + 1..] {
    if later.at.micros() >= due { break }
    if covers(later.notice, waiting) { return true }
  }

  false
}

fn covers(notice: Notice, warning: Notice) -> Bool {
  notice.kind == :cancellation and notice.supersedes(warning)
}

pub spec fn is_timeline(siren: Siren, delay: Duration, events: [Event]) -> Bool {
  is_schedule(siren, delay, turns_of(events))
    and every at in 0..events.size { has_right_deed(siren.accepted, events, at) }
}

spec fn turns_of(events: [Event]) -> [Turn] {
  events.map(event => Turn { micros: event.micros, cause: event.cause })
}

// A cancellation is obeyed if it covers the warning that the horn is sounding at that moment. Any
// other event has the deed that it would have had with no delay.
spec fn has_right_deed(accepted: [Acceptance], events: [Event], at: Int) -> Bool {
  event = events.get(at) else return false
  acceptance = accepted.get(event.cause) else return false
  stops_horn = any start in 0..at {
    lasts_until(events, start, at)
      and accepted.get(events[start].cause) is some(warning)
      and cancels(acceptance.notice, warning.notice)
  }

  event.deed == if stops_horn { :obeyed } else { deed_with_no_delay(acceptance) }
}

spec fn deed_with_no_delay(acceptance: Acceptance) -> Deed {
  if acceptance.is_current_warning() { return :sounded }
  if acceptance.standing == :current { :obeyed } else { :ignored }
}

// The event at `start` starts a warning, and the horn is still sounding it just before the one at
// `end`, since it has neither started another nor obeyed a cancellation.
spec fn lasts_until(events: [Event], start: Int, end: Int) -> Bool {
  0 <= start < end <= events.size
    and events[start].deed == :sounded
    and every between in start + 1..end { events[between].deed is not :sounded | :obeyed }
}

// Each acceptance that's acted on has one turn, at the right time and in the right place.
spec fn is_schedule(siren: Siren, delay: Duration, turns: [Turn]) -> Bool {
  (every turn in turns {
    is_on_time(siren.accepted, delay, turn) and is_acted_on(siren.accepted, delay, turn.cause)
  })
    and (every cause in 0..siren.accepted.size {
      if is_acted_on(siren.accepted, delay, cause) {
        any turn in turns { turn.cause == cause }
      }
    })
    and turns.all_distinct(turn => turn.cause)
    and turns.sorted((one, other) => (one.micros, one.cause) < (other.micros, other.cause))
}

// Only a sounding waits, and it waits for exactly the delay.
spec fn is_on_time(accepted: [Acceptance], delay: Duration, turn: Turn) -> Bool {
  acceptance = accepted.get(turn.cause) else return false
  wait = if acceptance.is_current_warning() { delay } else { 0s }
  turn.micros == acceptance.at.micros() + wait.micros()
}

spec fn is_acted_on(accepted: [Acceptance], delay: Duration, cause: Int) -> Bool {
  acceptance = accepted.get(cause) else return false
  match acceptance.standing {
    :current if acceptance.notice.kind == :warning => not any later in cause + 1..accepted.size {
      accepted[later].at.micros() < acceptance.at.micros() + delay.micros()
        and cancels(accepted[later].notice, acceptance.notice)
    }
    :current | :outdated => true
    :other_area => false
  }
}

spec fn cancels(all_clear: Notice, warning: Notice) -> Bool {
  all_clear.kind == :cancellation
    and all_clear.area == warning.area
    and all_clear.number >= warning.number
}

// After an all clear, no horn starts for a warning that the all clear covers, or that was issued
// before it.
pub proof fn no_wait_undoes_a_cancellation(
  plan: Scenario,
  siren: Siren,
  delay: Duration,
  events: [Event],
) {
  require is_timeline(siren, delay, events), numbers_agree_with_times(plan.issues)
  claim every event in events {
    warning = siren.accepted[event.cause]
    every all_clear in siren.accepted {
      if event.deed == :sounded
          and all_clear.notice.kind == :cancellation
          and all_clear.notice.area == siren.area
          and all_clear.at.micros() < event.micros {
        warning.notice.number > all_clear.notice.number
          and not plan.is_issued_before(warning.notice, all_clear.notice)
      }
    }
  }
}

// No horn goes on with a warning past an all clear that covers it. By then it has stopped, or
// started another warning.
pub proof fn no_warning_outlasts_its_cancellation(siren: Siren, delay: Duration, events: [Event]) {
  require is_timeline(siren, delay, events)
  claim every at, start in events {
    every all_clear in siren.accepted {
      if start.deed == :sounded and cancels(all_clear.notice, siren.accepted[start.cause].notice) {
        any later in at + 1..events.size {
          events[later].deed is :obeyed | :sounded and events[later].micros <= all_clear.at.micros()
        }
      }
    }
  }
}

// No horn is stopped in the middle of a warning that nothing has cancelled.
pub proof fn only_its_cancellation_stops_a_warning(siren: Siren, delay: Duration, events: [Event]) {
  require is_timeline(siren, delay, events), siren.accepted_in_time_order(), delay >= 0s
  claim every at, stop in events {
    every start in 0..at {
      if stop.deed == :obeyed and lasts_until(events, start, at) {
        cancels(siren.accepted[stop.cause].notice, siren.accepted[events[start].cause].notice)
      }
    }
  }
}

// A siren is called SOUNDING exactly when its events leave the horn going.
pub proof fn horn_ends_as_reported(siren: Siren, delay: Duration, events: [Event]) {
  require is_timeline(siren, delay, events), siren.accepted_in_time_order(), delay >= 0s
  claim siren.is_left_sounding() == any at, start in events {
    start.deed == :sounded and every later in at + 1..events.size { events[later].deed != :obeyed }
  }

  // The notice in force is acted on, since any cancellation that ended its wait would supersede it.
  prove if siren.in_force is some(latest) {
    any event in events {
      siren.accepted[event.cause].notice == latest
        and siren.accepted[event.cause].standing == :current
    }
  }
}

// With no delay, it acts on each notice for its area as it accepts it, and in that order.
pub proof fn no_delay_changes_nothing(siren: Siren, events: [Event]) {
  require is_timeline(siren, 0s, events), siren.accepted_in_time_order()
  claim every cause, acceptance in siren.accepted {
    (acceptance.standing != :other_area) == any event in events {
      event.cause == cause and event.micros == acceptance.at.micros()
    }
  }

  claim every at in 1..events.size { events[at - 1].cause < events[at].cause }
  claim every event in events {
    event.deed == deed_with_no_delay(siren.accepted[event.cause])
  }

  prove every at, event in events {
    every other in 0..events.size { (other < at) == (events[other].cause < event.cause) }
  }

  // Whatever outdates a cancellation has already taken the horn from any warning that it covers.
  prove every at, event in events {
    every start in 0..at {
      if siren.accepted[event.cause].standing == :outdated
          and events[start].deed == :sounded
          and cancels(
            siren.accepted[event.cause].notice,
            siren.accepted[events[start].cause].notice,
          ) {
        any between in events[start].cause + 1..event.cause {
          siren.accepted[between].standing == :current
        }
      }
    }
  }
}

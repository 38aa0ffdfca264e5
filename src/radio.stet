// The simulated air between the sirens. It delays and reorders copies, but never loses or alters
// one, or misnames its sender.
import random
import ./route { RelayId }
import ./siren { Message, Sender }

const fastest_hop_ms = 100
const slowest_hop_ms = 1000

pub data Transmission { arrives: Duration, sender: Sender, receiver: RelayId, message: Message }

pub type Air {
  rng: random.Rng,
  pending: Heap<Transmission> = Heap(),
  pub readonly now: Duration = 0s,  // When the latest copy arrived.
}
  claim is_heap(@pending.items(), arrives_before)
  claim every each in @in_flight() { each.arrives >= @now }

pub fn Air.new(seed: Int) -> Air {
  claim result.in_flight().size == 0 and result.now == 0s

  Air { rng: random.new(seed) }
}

pub spec fn Air.in_flight(self) -> [Transmission] { @pending.items() }

// Sends a copy to each receiver, at once if `at` has passed.
pub fn Air.broadcast(
  edit self,
  at: Duration,
  sender: Sender,
  receivers: [RelayId],
  message: Message,
) {
  spec start = max(at, old @now)
  claim @now == old @now

  // It invents nothing, and loses nothing.
  claim every each in @in_flight() {
    (old self).in_flight().has(each)
      or (is_copy(each, start, sender, message) and receivers.has(each.receiver))
  }

  claim every each in (old self).in_flight() { @in_flight().has(each) }
  claim every receiver in receivers {
    any each in @in_flight() {
      each.receiver == receiver and is_copy(each, start, sender, message)
    }
  }

  for receiver in receivers {
    arrives = max(at, @now) + Duration.from_ms(@rng.between(fastest_hop_ms, slowest_hop_ms))
    @pending.push(Transmission { arrives, sender, receiver, message }, arrives_before)
  }
}

// A copy of the message that left at `start`, and takes from 100 ms to 1 s.
pub spec fn is_copy(each: Transmission, start: Duration, sender: Sender, message: Message) -> Bool {
  each.sender == sender and each.message == message and start + 100ms <= each.arrives <= start + 1s
}

// Takes the copy that arrives next, or none if the air is quiet.
pub fn Air.next(edit self) -> Transmission? {
  claim (result is none) == ((old self).in_flight().size == 0)
  claim if result is some(arrival) {
    (old self).in_flight().has(arrival) and @now == arrival.arrives
  }

  claim @now >= old @now
  claim every each in @in_flight() { (old self).in_flight().has(each) }
  claim every each in (old self).in_flight() { result == each or @in_flight().has(each) }

  arrival = try @pending.pop(arrives_before)
  @now = arrival.arrives
  arrival
}

fn arrives_before(one: Transmission, other: Transmission) -> Bool { one.arrives < other.arrives }

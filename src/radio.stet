// The simulated air between the sirens. It delays and reorders copies, but never alters one or
// misnames its sender.
import random
import ./route { RelayId }
import ./siren { Message, Sender }

const fastest_hop_ms = 100
const slowest_hop_ms = 1000

pub data Transmission { arrives: Duration, sender: Sender, receiver: RelayId, message: Message }

pub type Air { rng: random.Rng, pending: Heap<Transmission> = Heap() }

pub fn Air.new(seed: Int) -> Air {
  claim result.in_flight().size == 0

  Air { rng: random.new(seed) }
}

pub spec fn Air.in_flight(self) -> [Transmission] { @pending.items() }

pub fn Air.broadcast(
  edit self,
  at: Duration,
  sender: Sender,
  receivers: [RelayId],
  message: Message,
) {
  claim every each in @in_flight() {
    (each.sender == sender and each.message == message) or (old self).in_flight().has(each)
  }

  for receiver in receivers {
    arrives = at + Duration.from_ms(@rng.between(fastest_hop_ms, slowest_hop_ms))
    @pending.push(Transmission { arrives, sender, receiver, message }, arrives_before)
  }
}

// Takes the copy that arrives next, or none if the air is quiet.
pub fn Air.next(edit self) -> Transmission? {
  claim if result is some(arrival) { (old self).in_flight().has(arrival) }
  claim every each in @in_flight() { (old self).in_flight().has(each) }

  @pending.pop(arrives_before)
}

fn arrives_before(one: Transmission, other: Transmission) -> Bool { one.arrives < other.arrives }

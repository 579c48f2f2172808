// A simulated day in a house with three tablets. Each gets a burst of background traffic every few
// minutes, and a five-minute call from family every four hours.

import dozemail { Kind, Lifetime, Network, TabletId, TabletSettings, Uptime }
import random { Rng }
import unicode

const day = 24h
const ring_lifetime: Lifetime = 30s
const voice_lifetime: Lifetime = 200ms

data Resident { name: Text, ring_limit: Duration, loss_percent: Int }

const residents: List<Resident> = [
  Resident { name: "Edith", ring_limit: 1s, loss_percent: 0 },
  Resident { name: "Walter", ring_limit: 3s, loss_percent: 0 },
  Resident { name: "Mabel", ring_limit: 1s, loss_percent: 20 },
]

data Arrival {
  time: Uptime,
  tablet: TabletId,
  kind: Kind,
  payload: Text,
  lifetime: Lifetime? = none,
}

data Outcome { slowest_ring: Duration = 0s, expired: Int = 0 }

fn traffic_for(tablet: TabletId, edit rng: Rng) -> List<Arrival> {
  var arrivals = List<Arrival>()
  for period in 0..day / 5m {
    start = period * 5m + rng.below(240_000) * 1ms
    for n in 0..8 {
      arrivals.push(Arrival { time: start + n * 5ms, tablet, kind: :background, payload: "news" })
    }
  }

  for period in 0..day / 4h {
    start = period * 4h + rng.below(10_000_000) * 1ms
    arrivals.push(Arrival {
      time: start,
      tablet,
      kind: :call,
      payload: "ring",
      lifetime: ring_lifetime,
    })

    for n in 0..5m / 20ms {
      arrivals.push(Arrival {
        time: start + 10s + n * 20ms,
        tablet,
        kind: :call,
        payload: "voice",
        lifetime: voice_lifetime,
      })
    }
  }

  arrivals
}

// Plays the day's traffic, and returns how it went for each tablet.
fn play(edit network: Network, arrivals: [Arrival]) -> List<Outcome> {
  var called = List.filled(residents.size, 0s), outcomes = List.filled(residents.size, Outcome {})
  network.run_until(arrivals.first()?.time else day, (_, _) => {})
  for at, arrival in arrivals {
    if arrival.payload == "ring" { called[arrival.tablet] = arrival.time }
    if network.hold(arrival.tablet, arrival.kind, arrival.payload, arrival.lifetime) is some(gone) {
      tablet = gone.header.tablet
      match gone.reason {
        :expired => outcomes[tablet].expired += 1
        :displaced => Console.print("A packet for {residents[tablet].name} was dropped.")
      }
    }

    network.run_until(arrivals.get(at + 1)?.time else day, (frame, now) => {
      tablet = frame.header.tablet
      if frame.payload == "ring".bytes {
        outcomes[tablet].slowest_ring = max(outcomes[tablet].slowest_ring, now - called[tablet])
      }
    })
  }

  while network.collect_expired() is some(header) { outcomes[header.tablet].expired += 1 }
  outcomes
}

fn main() {
  var network = Network.new(), rng = random.new(1), arrivals = List<Arrival>()
  for resident in residents {
    tablet = network.add_tablet(TabletSettings { ring_limit: resident.ring_limit })
    network.set_loss(tablet, F64(resident.loss_percent) / 100.0)
    arrivals.append(traffic_for(tablet, edit rng))
  }

  arrivals.sort_by(arrival => arrival.time)
  outcomes = play(edit network, arrivals)

  var rows: List<List<Text>> = [
    ["tablet", "loss", "ring limit", "slowest ring", "radio on", "expired"],
  ]
  for tablet, resident in residents {
    minutes = network.radio_time(tablet).float_seconds() / 60.0
    rows.push([
      resident.name,
      "{resident.loss_percent}%",
      "{resident.ring_limit}",
      "{outcomes[tablet].slowest_ring.ms()}ms",
      "{minutes.to_fixed(1)} min",
      "{outcomes[tablet].expired}",
    ])
  }

  Console.print(unicode.format_table(rows, [:left, :right, :right, :right, :right, :right]))
  Console.print("Each tablet spent 30 of the day's 1440 minutes on calls.")
  Console.print("Rings last {ring_lifetime}, and voice lasts {voice_lifetime}.")
  Console.print("A packet whose lifetime is shorter than the ring limit can expire during a doze.")
}

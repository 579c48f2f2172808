// A simulated day in a house with three tablets. Each gets a burst of background traffic every few
// minutes, and a five-minute call from family every four hours.

import dozemail { Kind, Network, TabletId, TabletSettings, Uptime }
import random { Rng }
import unicode

const day = 24h

data Resident { name: Text, ring_limit: Duration, loss_percent: Int }

const residents: List<Resident> = [
  Resident { name: "Edith", ring_limit: 1s, loss_percent: 0 },
  Resident { name: "Walter", ring_limit: 3s, loss_percent: 0 },
  Resident { name: "Mabel", ring_limit: 1s, loss_percent: 20 },
]

data Arrival { time: Uptime, tablet: TabletId, kind: Kind, payload: Text }

fn traffic_for(tablet: TabletId, edit rng: Rng) -> List<Arrival> {
  var arrivals = List<Arrival>()
  for period in 0..day / 5m {
    start = period * 5m + rng.below(240_000) * 1ms
    for n in 0..8 {
      arrivals.push(Arrival { time: start + n * 5ms, tablet, kind: :background, payload: "news" })
    }
  }

  for period in 0..day / 4h {
    start = period * 4h + rng.below(10_000_000) * 1ms
    arrivals.push(Arrival { time: start, tablet, kind: :call, payload: "ring" })
    for n in 0..5m / 20ms {
      arrivals.push(Arrival { time: start + 10s + n * 20ms, tablet, kind: :call, payload: "voice" })
    }
  }

  arrivals
}

// Plays the day's traffic, and returns the longest that each tablet took to ring.
fn play(edit network: Network, arrivals: [Arrival]) -> List<Duration> {
  var called = List.filled(residents.size, 0s), slowest = List.filled(residents.size, 0s)
  network.run_until(arrivals.first()?.time else day, (_, _) => {})
  for at, arrival in arrivals {
    if arrival.payload == "ring" { called[arrival.tablet] = arrival.time }
    if network.hold(arrival.tablet, arrival.kind, arrival.payload) is some(dropped) {
      Console.print("A packet for {residents[dropped.header.tablet].name} was dropped.")
    }

    network.run_until(arrivals.get(at + 1)?.time else day, (frame, now) => {
      tablet = frame.header.tablet
      if frame.payload == "ring".bytes {
        slowest[tablet] = max(slowest[tablet], now - called[tablet])
      }
    })
  }

  slowest
}

fn main() {
  var network = Network.new(), rng = random.new(1), arrivals = List<Arrival>()
  for resident in residents {
    tablet = network.add_tablet(TabletSettings { ring_limit: resident.ring_limit })
    network.set_loss(tablet, F64(resident.loss_percent) / 100.0)
    arrivals.append(traffic_for(tablet, edit rng))
  }

  arrivals.sort_by(arrival => arrival.time)
  slowest_rings = play(edit network, arrivals)

  var rows: List<List<Text>> = [["tablet", "loss", "ring limit", "slowest ring", "radio on"]]
  for tablet, resident in residents {
    minutes = network.radio_time(tablet).float_seconds() / 60.0
    rows.push([
      resident.name,
      "{resident.loss_percent}%",
      "{resident.ring_limit}",
      "{slowest_rings[tablet].ms()}ms",
      "{minutes.to_fixed(1)} min",
    ])
  }

  Console.print(unicode.format_table(rows, [:left, :right, :right, :right, :right]))
  Console.print("Each tablet spent 30 of the day's 1440 minutes on calls.")
}

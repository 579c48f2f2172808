// When the packets in a store's slots expire.

import ./packet { Uptime }
import ./tournament { Entrant, Tournament }

// The time is in microseconds, since a sum of Durations could be clamped, and so come early.
pub data Expiry { micros: Int, serial: u64, slot: Size }

pub fn Expiry.has_come(self, now: Uptime) -> Bool { @micros <= now.micros() }

pub Expiry is Entrant {
  fn seat(self) -> Size { @slot }

  fn is_before(self, other: Expiry) -> Bool {
    @micros < other.micros or (@micros == other.micros and @serial < other.serial)
  }
}

pub type Expiries = Tournament<Expiry>

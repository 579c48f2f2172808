# dozemail
A tablet that should last for days off its charger has to keep its radio off most of the time, and it still has to ring promptly when family calls. This Stet package is a wireless layer that does both. An access point holds packets for its sleeping tablets. Each tablet wakes now and then, fetches what's waiting, and learns from its traffic how long to stay awake afterward.

You can run it as a simulation, or drive it from a radio of your own. It follows the outline of Wi-Fi's power saving, but it doesn't use Wi-Fi's formats, and it only carries packets toward the tablets.

## How a packet reaches a tablet
1. A tablet **joins** an access point and gets a **membership**, which includes its id. Up to 2,040 can join.
2. You ask the access point to **hold** a packet for it. The packet's **kind** is `:call` or `:background`, and it takes one slot of a fixed **store**. It's **waiting** for as long as it's held and hasn't expired.
3. Every 100 ms, the access point sends a **beacon**. That's a short message to all of its tablets, which **flags** each one that has a packet waiting.
4. A tablet **dozes** with its radio off, and wakes for only some of the beacons. If it's flagged, it sends a wake **notice**, which is a message that tells the access point that its radio is on.
5. The access point sends each packet in a **frame**, which has a header, the payload, and `has_more` to say that another is waiting. The tablet acknowledges the frame, and that frees the slot. A frame that isn't acknowledged is sent again.
6. The tablet stays awake for a while in case more comes. Then it sends a doze notice, and turns its radio off.

The numbers on this page are for the default settings, unless it says otherwise.

## Running it
Add the package to your project with `stet add PATH/TO/THIS/FOLDER home/dozemail`. Then put this in src/main.stet, and run it with `stet run src/main.stet`. It uses a `Network`, which simulates an access point and its tablets, to call a tablet that's dozing:

```stet
import home/dozemail { Network, TabletSettings }

fn main() {
  var network = Network.new()
  edith = network.add_tablet(TabletSettings { ring_limit: 1s })
  network.run_until(60s, (_, _) => {})

  if network.hold(edith, :call, "Anna is calling", lifetime: 30s) is some(dropped) {
    Console.print("tablet {dropped.header.tablet} lost a packet: {dropped.reason}")
  }

  network.run_until(120s, (frame, now) => Console.print("{now}: {frame.payload.utf8_lossy()}"))
  Console.print("the radio was on for {network.radio_time(edith)}")
}
```
```text
60.3005s: Anna is calling
the radio was on for 266.75ms
```

### On a link of your own
You can also drive an `AccessPoint` and a `Tablet` directly. Neither has a radio or a clock, so you pass in the time and carry the messages. Beacons are bytes, while frames and notices are values for your link to encode. This carries one call, and layer/network.stet has a complete loop:

```stet
import home/dozemail { AccessPoint, Beacon, Tablet, max_beacon_size }

fn main() {
  // Give a different identity to each access point in earshot, and at each restart.
  var access_point = AccessPoint.new(identity: 1)
  membership = access_point.join(0s)
  var tablet = Tablet.new(membership, 0s)
  _ = access_point.hold(membership.tablet, :call, "Anna is calling", 40ms)

  // `until_next_beacon` says when a beacon is due.
  var buffer = [u8(0); max_beacon_size]
  size = access_point.write_beacon(100ms, edit buffer)
  tablet.hear_beacon(Beacon.read(buffer[..size]), 100ms)

  if tablet.next_notice() is some(notice) {
    access_point.hear_notice(membership.tablet, notice)
    tablet.notice_sent(notice, was_acknowledged: true, now: 101ms)
  }

  while access_point.next_frame(102ms) is some(frame) {
    if tablet.hear_frame(frame, 102ms) is :fresh { Console.print(frame.payload.utf8_lossy()) }
    access_point.frame_sent(frame.header, was_acknowledged: true, now: 102ms)
  }

  // After each call, set your timer to `deadline`, and switch the radio by `is_radio_on()`.
  if tablet.deadline is some(time) { tablet.tick(time) }
}
```
```text
Anna is calling
```

Your link may lose messages, but it has to keep to these rules:
- Keep messages in order, or a packet can arrive twice.
- Pass on a frame's payload only if it's `fresh`. Acknowledge a `repeat` too, but not a frame that's `for_another`, or a notice that fails.
- Ask for each frame as you send it, retries included, since one that you keep can't be called back.
- Never pass in a time that hasn't come yet, as what expires by then may stay expired.
- Give a different identity to each access point in earshot, and at each restart. Any 32-bit number will do, and a `Network` needs none from you.

### The demo
The demo plays a day with three tablets. In this folder, build it with `stet build demo/main.stet -o tmp/demo`, and run `tmp/demo`:

```text
tablet  loss  ring limit  slowest ring  radio on  expired
Edith     0%          1s         862ms  33.2 min       81
Walter    0%          3s        2805ms  30.9 min      432
Mabel    20%          1s         781ms  63.8 min      113

Each tablet spent 30 of the day's 1440 minutes on calls.
Rings last 30s, and voice lasts 200ms.
A packet whose lifetime is shorter than the ring limit can expire during a doze.
```

## How it behaves
### Holding packets
The store has 1,024 slots of 1,500 bytes. There's no quota, so one tablet can use it all while nobody else needs it.

A packet is kept until it's acknowledged, reported or withdrawn, or its tablet leaves. It's **reported** when `hold`, `collect_expired` or `drop_stale` returns it. To hang up, call `withdraw(tablet, kind)`, which removes all of that tablet's packets of that kind, and leaves it awake or asleep as it was. It fails only if the tablet hasn't joined. It and `leave` return how many packets went.

Give packets lifetimes, or call `drop_stale` now and then, so that a tablet that has been away doesn't get old calls, and its calls don't fill the store. At 50 packets a second, 21 seconds of voice would fill it.

### Lifetimes
A lifetime is the last argument of `hold`. Without one, a packet gets the access point's `call_lifetime` or `background_lifetime`. Both are unset by default, and then it never expires. A lifetime of zero or less panics, and `Lifetime.of` tests one first. **A packet whose lifetime is shorter than its tablet's `ring_limit` can expire during a doze,** so give a ring much longer than that.

A packet expires at the very instant that its lifetime has passed since it was accepted. It's then never sent, even as a retry, and the others keep their order and their gaps. But it keeps its slot until you're told. `collect_expired` reports the one that expired first (the lowest serial on a tie), or returns none if none has. Until then, `is_holding`, `drop_stale`, `withdraw` and `leave` treat it like any other packet, and if it goes that way, you aren't told of it again.

A frame that was offered in time can be acknowledged after its packet has expired. It then counts as delivered, unless it has been reported already. So a packet that's reported as expired may have arrived, if its acknowledgment was late or lost.

### When the store is full
A new packet that finds no free slot takes another packet's, and `hold` returns that one as a `Dropped`. It takes the first of these that there is:

1. It takes the slot of the packet that expired first, with the reason `:expired`. In the other two cases, the reason is `:displaced`.
2. It displaces a background packet. Of the tablets that have one, that's the oldest of the tablet that holds the most packets. A tablet's calls count toward its total, and so does the new packet, though it's never the one that's picked. Among tablets that tie, the oldest background packet (the lowest serial) goes.
3. If it's a call, it displaces the newest call of the tablet that holds the most (the lowest id on a tie), so long as that tablet holds at least two more than the new packet's does.

Otherwise every slot holds a waiting call, and the new packet is refused with `store_full`.

So a download makes room at its own expense. If 39 tablets each have one message waiting when 3,000 packets come for another, they all keep theirs, and it keeps its last 985.

### Memberships and identities
An id is given out again after `leave`, but each join is a membership with a number of its own. Frames and notices carry that number. They also carry the access point's identity, as do its beacons and memberships.

Anything with the wrong identity or number changes nothing. A tablet ignores such a beacon, even if it flags its id, and takes such a frame as `for_another`. An access point fails such a notice with `NotJoined`, and ignores a report that such a frame was sent.

A tablet that has been removed isn't told, so it may wake for its old id and go unanswered. After an access point restarts, a tablet acts as if it's out of range until it joins the replacement. To join, make a new `Tablet` with the membership that the replacement gives it.

### How long a tablet stays awake
A tablet learns a wait for each kind of packet, which `linger(kind)` returns. After a frame with nothing behind it, it stays awake until both waits have run out. Each counts from the last frame of its kind that it heard, fresh or repeated.

A packet's **gap** is the time since that tablet's previous accepted packet of the same kind, or since it joined. The wait is no time, or twice one of the kind's last 16 gaps, whichever would have cost the least over those gaps. Each call packet that it wouldn't have waited for counts as `wake_cost`, which is 200 ms, and each background packet as `background_wake_cost`, which is 20 ms.

A call is **under way** while any of the last 16 call gaps is shorter than `wake_cost`. That includes a gap of zero, and a first gap that counts from joining. The wait for calls is then at least `wake_cost`. So a tablet stays up through a conversation, with its jitter, bursts and a few missing packets, but dozes through a background packet every 150 ms.

### Dozing and ringing
A tablet dozes until one `margin` before the last beacon that's within its `ring_limit`. Each tablet has its own settings, and by default the margin is 2 ms and the limit is 1 s. If it misses that beacon, it listens for one more and then dozes again. Its radio is on 0.2% of the time when it's idle, and about a tenth of the time when it's out of range.

The limit bounds the doze. To bound the ring too, `margin` has to cover the time that it takes to fetch a call. In a `Network` that loses nothing, a call rings within `ring_limit` if no other call packet is held meanwhile, and `margin` and the beacon interval are each long enough:
- One tablet needs 3 times `airtime`, which is how long a transmission takes. The default margin covers an airtime of up to 666 µs.
- With n tablets, they need 2n + 3 times `airtime`, whatever their background traffic. The defaults cover two tablets, and five call for 3.25 ms.

On your own link, `margin` also has to cover what the tablet's clock drifts between two beacons that it hears. The defaults allow 0.2%. A slower clock can miss a beacon, and ring one interval later.

NOTES.md has a few finer rules, and layer/beacon.stet has the format of a beacon, which takes 10 bytes and the slice of the bitmap from its first flagged tablet to its last.

## Limits
- **A call can ring late.** A margin that's too short is accepted, and with none, a lone tablet can take 1000.499 ms. With the defaults, and background traffic waiting for all the others, a call to one of 2,040 tablets took 1.92 s. A lost beacon or other calls can make it late too. At 20% loss, 4% of calls rang later than the 1 s limit, and the slowest of 10,000 took 3.8 s.
- **A break in a call can cost a doze,** if it's as long as the wait or longer. That's the break as the tablet hears it, so it includes any time that the next packet waits for the channel.
- **A tablet that restarts should join again.** A new `Tablet` with an old membership can take a retried frame as `fresh`, and so pass on a packet twice.
- **A tablet that's flagged but isn't heard doesn't back off.** It tries again at each beacon that it wakes for. With a try every 20 ms, that keeps its radio on 61% of the time until it's no longer flagged.
- **A tablet whose notices are heard, but whose frames are all lost, doesn't doze** until its packet goes. A lifetime puts an end to that.
- **Others' calls can keep a tablet awake without its mail,** since calls are sent first. With voice for 70 others, one tablet waited 50 s for a message, with its radio on for 49 s. With 40 others, it waited 830 ms.
- **One tablet's calls can push out everyone's background packets,** and keep new ones out while the store is full. A tablet that holds many calls can also lose its only background packet to a download.
- **Acknowledging a frame twice can be slow.** It steps over that tablet's uncollected expired packets of that kind, so call `collect_expired` if there may be many.

## What's proved
These hold for all inputs, though they don't rule out a panic. Only reading a beacon is proved never to panic, whatever its bytes. Elsewhere, an index or a sum that isn't proved safe is checked at run time. No proof follows a packet from end to end.

Of the rules above, these are proved:
- **[Holding packets](#holding-packets):** the ways in which a packet can leave the store, and all that's said of `withdraw` and of the count from `leave`. A packet is kept byte for byte, and one that's reported was held and is gone for good.
- **[Lifetimes](#lifetimes):** which lifetime a packet gets, that this never changes, that the packet isn't offered once it has passed, and the order of collecting. An acknowledgment removes the packet, even if it's late. None expires early, so long as the times that you pass in never go back.
- **[A full store](#when-the-store-is-full):** which packet is dropped, and when one that fits a slot, for a tablet that has joined, is refused.
- **[Memberships and identities](#memberships-and-identities):** that no number is given out twice, that each message carries the right identity and number, and that one with the wrong ones changes nothing. A notice or a frame with the right ones is always taken.
- **[Staying awake](#how-long-a-tablet-stays-awake):** how a gap is measured, when a call is under way, and that a tablet waits until the later of its two waits ends.
- **[Dozing](#dozing-and-ringing):** that a doze ends within `ring_limit` and is never put off, if you call `tick` at its deadline. It's timed to end one `margin` before a beacon, by the schedule in the last one that was heard, though that leaves out clock readings and limits of more than 4,000 years.

So is the following, about the access point:
- A beacon, as a tablet reads it, flags that tablet exactly when a packet is waiting for it. Its slice never begins or ends with an empty byte.
- It offers frames only to tablets that it believes are awake. It starts to believe that only at a tablet's own wake notice, and stops at its doze notice. While a packet is waiting for any of those tablets, there's a frame on offer, and calls go first.
- A frame carries its tablet's oldest waiting packet of that kind, byte for byte. `has_more` is set exactly when another is waiting for that tablet.
- Holding, sending or dropping background traffic never removes a waiting call, and no new packet takes away a tablet's only waiting call.
- A packet for another tablet never displaces a tablet's only packet while some tablet holds two or more background packets.
- A tablet that joins inherits no packets, and is never given an id that's in use.
- Joining, leaving, holding, collecting, withdrawing, dropping, sending and writing beacons allocate no memory.

These are proved about a tablet, where a beacon means one of its own access point's:
- When it wakes, its radio stays on for a beacon interval and two margins, unless it hears a beacon or a frame of its own first.
- Once a beacon has flagged it, it dozes exactly when its doze notice is acknowledged, or `max_tries` notices in a row, of either kind, have gone unanswered, whatever beacons came between them. If the last was a wake notice, it dozes for no more than a beacon interval.
- If its radio is on, a `tick` at its deadline makes it doze or start its doze notice. So does a beacon that doesn't flag it, unless it's staying awake after a packet. It never sets a deadline in the past.
- Each of its two waits changes only with its own frames of that kind.
- While it's fetching or staying awake after a packet, no beacon cuts those waits short, even if a promised packet is gone. But a beacon that flags it starts a wake notice, and if that goes unanswered, it can doze with a wait still running.
- While a call is under way, it doesn't head for a doze within `wake_cost` of the last call frame that it heard. The only exceptions are when a notice goes unanswered, or it hears neither a promised packet nor a beacon.

These are proved about a `Network`:
- `hold`, `collect_expired` and `drop_stale` remove no packet but the one that they report, and holding or dropping background traffic removes no waiting call. `withdraw` removes just the packets that it's asked to. `add_tablet` and `set_loss` remove none.
- `run_until` hands no frame to a radio that's off. It hands over a frame at the very time that it's offered, and acknowledges none that it hasn't handed over. It never calls `hold`, `collect_expired`, `drop_stale`, `withdraw` or `leave`.

## What's only tested
- From end to end, payloads arrive intact, once and in order within each kind, or are reported as dropped. This is simulated with up to 60% loss, and while packets expire or stale ones are dropped.
- A call rings within the limit on the terms above. That's tried at the least margin, with up to five tablets, and on both sides of the edge for a lone tablet's airtime and for a slow clock.
- In a `Network` that loses nothing, a radio stays on for `wake_cost` after each packet of a call that's under way, however crowded the channel is. A call stays prompt through jitter, missing packets, key frames and bursts of background traffic.
- A tablet picks the cheapest of its candidate waits, and lengthens it only as far as a call that's under way needs. It dozes once that's over, for as long as its limit allows, and through a trickle of background traffic.
- A tablet tells a `fresh` frame from a `repeat`.
- A tablet whose clock drifts keeps hearing its beacons. A `Network` has one clock, so that's tried on a simpler link.
- `join` succeeds while an id is free, a beacon gives the right time until the next, and the access point gives up on a tablet after `max_tries` frames.
- The access point agrees with a plain version about which packet is stale, and whose turn is next.
- A `Network` hands each frame to the right tablet, and the fresh ones to your `deliver`. It passes on the right lifetimes and times, and keeps the right counts. A frame finds a radio off only on a channel that loses things.

To check all of this, run `stet prove --thorough` and `stet test --thorough`. The claims are beside the code in layer/, and most of the terms that they use are defined in layer/specs/.

## Speed
Build the benchmark with `stet build bench/main.stet -o tmp/bench`, and run `tmp/bench`. It uses 2,040 tablets and packets of 160 bytes. These times all come from one run, on a shared Xeon with four cores, where they varied by about a third over three runs.

| Job | Time |
|-|-:|
| Holding, sending and acknowledging a packet | 130 ns |
| Holding a packet in a full store, with traffic for every tablet | 370 ns |
| Holding a packet in a full store, for one tablet's download | 120 ns |
| Holding a packet in a full store, when every tablet has to be ranked again | 0.23 ms |
| Ringing through a store that's full of calls | 350 ns |
| Holding a packet and letting it expire | 550 ns |
| Writing the longest beacon | 32 ns |
| Simulating every tablet for three days | 106 s |

Picking a background packet to displace searches no slots. It ranks again each tablet whose packets have changed since the last pick, which is usually one or two. The ranking takes about 170 KB, whatever the size of the store.

A lifetime costs time that's logarithmic in `slot_count`. `next_frame` changes nothing, so each call steps over any packets in its way that have expired since the last `write_beacon` or `frame_sent`. Keeping track of lifetimes takes about 130 bytes for each slot, whether or not you use them.

# dozemail
A power-saving wireless layer, as a Stet package, for tablets that should last for days and still ring promptly. An access point holds packets for sleeping tablets in a fixed store, and flags them in its beacons. Each tablet wakes for a beacon now and then, fetches what's waiting, and learns from the gaps in its traffic how long to stay awake afterward.

It follows the outline of Wi-Fi's power saving, but its beacons aren't Wi-Fi's, and it only carries packets toward the tablets.

## Using it
Add it to your project with `stet add PATH/TO/THIS/FOLDER home/dozemail`. A `Network` simulates an access point and up to 2,040 tablets:

```stet
import home/dozemail { Network, TabletSettings }

fn main() {
  var network = Network.new()
  edith = network.add_tablet(TabletSettings { ring_limit: 1s })
  network.run_until(60s, (_, _) => {})

  if network.hold(edith, :call, "Anna is calling", lifetime: 30s) is some(dropped) {
    Console.print("tablet {dropped.header.tablet} lost a packet: {dropped.reason}")
  }

  network.run_until(120s, (frame, now) => Console.print("{now}: {frame.payload.utf8_lossy()}"))
  Console.print("the radio was on for {network.radio_time(edith)}")
}
```
```text
60.3005s: Anna is calling
the radio was on for 266.75ms
```

For a channel of your own, drive an `AccessPoint` and a `Tablet` directly. Neither has a radio or a clock, so you pass in the time and carry the messages. Beacons are bytes, and frames and notices are values for your link to carry and acknowledge. It may lose them, but mustn't reorder them, or a packet can arrive twice. Don't acknowledge a frame that's `for_another`, or a notice that fails. layer/network.stet has a complete loop.

```stet
import home/dozemail { AccessPoint, Beacon, Tablet, max_beacon_size }

fn main() {
  // Give a different identity to each access point in earshot, and at each restart.
  var access_point = AccessPoint.new(identity: 1)
  membership = access_point.join(0s)
  var tablet = Tablet.new(membership, 0s)
  _ = access_point.hold(membership.tablet, :call, "Anna is calling", 40ms)

  // `until_next_beacon` says when a beacon is due.
  var buffer = [u8(0); max_beacon_size]
  size = access_point.write_beacon(100ms, edit buffer)
  tablet.hear_beacon(Beacon.read(buffer[..size]), 100ms)

  if tablet.next_notice() is some(notice) {
    access_point.hear_notice(membership.tablet, notice)
    tablet.notice_sent(notice, was_acknowledged: true, now: 101ms)
  }

  while access_point.next_frame(102ms) is some(frame) {
    if tablet.hear_frame(frame, 102ms) is :fresh { Console.print(frame.payload.utf8_lossy()) }
    access_point.frame_sent(frame.header, was_acknowledged: true, now: 102ms)
  }

  // After each call, set your timer to `deadline`, and switch the radio by `is_radio_on()`.
  if tablet.deadline is some(time) { tablet.tick(time) }
}
```

The demo plays a day with three tablets. Build it with `stet build demo/main.stet -o tmp/demo`, and run `tmp/demo`:

```text
tablet  loss  ring limit  slowest ring  radio on  expired
Edith     0%          1s         862ms  33.2 min       81
Walter    0%          3s        2805ms  30.9 min      432
Mabel    20%          1s         781ms  63.8 min      113

Each tablet spent 30 of the day's 1440 minutes on calls.
Rings last 30s, and voice lasts 200ms.
A packet whose lifetime is shorter than the ring limit can expire during a doze.
```

## How it behaves
- **Beacons** go out every 100 ms by default. One takes 10 bytes, plus the slice of the bitmap from its first flagged tablet to its last (layer/beacon.stet).
- **An access point's identity** is any 32-bit number, which you give to `AccessPoint.new`. It's the `identity` of its beacons, memberships and frames, and of its tablets' notices. **It's up to you to give a different one to each access point in earshot, and at each restart.** A `Network` needs none from you.
- **Anything with another identity changes nothing.** A tablet ignores such a beacon, even if it flags its id, and such a frame is `for_another`. An access point fails such a notice with `NotJoined`, and ignores a report that such a frame was sent. So after a restart, a tablet acts as if it's out of range until it joins the replacement. To join, make a new `Tablet` with the membership that the replacement gives it.
- **The store** has 1,024 slots of 1,500 bytes by default. There's no quota, so one tablet can use it all while nobody else needs it. Once it's [full](#when-the-store-is-full), whoever is using the most is the first to give way.
- **A packet is kept** until it's acknowledged, displaced or reported as expired, or you remove it with `withdraw`, `drop_stale` or `leave`. Give packets lifetimes, or call `drop_stale` now and then, so that a tablet that has been away doesn't get old calls, and its calls don't fill the store. By default, 21 seconds of voice at 50 packets a second would. The others' calls would still get their share, but background packets would be refused while it's full.
- **An id is given out again** after `leave`, but each join is a membership of its own, whose number is in its frames and notices. A notice from one that has ended fails with `NotJoined`, reporting its frame as sent changes nothing, and to a tablet any other membership's frame is `for_another`. A removed tablet isn't told, so it may wake for its old bit, and go unanswered.
- **A tablet dozes** until just before the last beacon that's within its `ring_limit`. Each tablet has its own, which is 1 s by default. The limit bounds the doze, and [a later section](#when-a-call-rings-within-the-limit) says when it bounds the ring too.
- **It learns a wait for each kind** of packet, which `linger(kind)` returns. A packet's gap is the time since that tablet's previous accepted packet of the same kind, or since it joined. The wait is no time, or twice one of the kind's last 16 gaps, whichever would have cost the least over those gaps. Each call packet that it wouldn't have waited for counts as `wake_cost`, 200 ms by default, and each background packet as `background_wake_cost`, 20 ms by default.
- **A call is under way** while any of the tablet's last 16 call gaps is shorter than `wake_cost`. That includes a gap of zero, and a first gap that counts from joining. The wait for calls is then `wake_cost`, or the one above if that's longer. So jitter, bursts and a few missing packets don't interrupt a call, but **a break as long as the wait, or longer, can still cost a doze.** That's the break as the tablet hears it, so it includes any time that the next packet waits for the channel.
- **After a frame with nothing behind it,** it stays awake until both waits have run out. Each counts from the last frame of its kind that it heard, fresh or repeated. So by default it stays up through a conversation or a quick burst, and dozes through a background packet every 150 ms.
- **If it misses a beacon,** it listens for one more and then dozes again. Out of range, its radio is on about a tenth of the time by default, against 0.2% when it's idle and in range.
- **If it's flagged but isn't heard,** it tries again at each beacon that it wakes for, and doesn't back off. With a try every 20 ms, that keeps its radio on 61% of the time until its bit is cleared.

## When the store is full
A new packet takes a free slot, or else an expired packet's. With neither, a packet of either kind displaces a background packet, which `hold` returns with the reason `:displaced`. It's picked in this order:

1. Those of the tablet that holds the most packets come first, then those of the tablet with the next most, and so on. A tablet's calls count toward its total. So does the new packet, though it's never the one that's picked.
2. Within a tablet, and among tablets that tie, the oldest background packet (the lowest serial) comes first.

So a download makes room at its own expense. If 39 tablets each have one message waiting when 3,000 packets come for another, they all keep theirs, and it keeps its last 985.

**No call is displaced while the store has a background packet.** A tablet that holds only calls is passed over, however many it has. If the store holds nothing but calls, a new call packet displaces the newest one of the tablet that holds the most (the lowest id on a tie), if that tablet holds at least two more than the new packet's does. Anything else is refused.

## Lifetimes and hanging up
**A packet whose lifetime is shorter than its tablet's `ring_limit` can expire during a doze,** so give a ring much longer than that.

- **A lifetime** is the last argument of `hold`. Without one, a packet gets the access point's `call_lifetime` or `background_lifetime`. Both are unset by default, and then it never expires. A lifetime of zero or less panics, and `Lifetime.of` tests one first.
- **A packet expires** at the very instant that its lifetime has passed since it was accepted. It's then no longer *waiting*: it sets no bit, is never offered, even as a retry, and doesn't count toward `has_more`. The others keep their order and their gaps.
- **It keeps its slot until you're told.** `collect_expired` returns the header of the one that expired first (the lowest serial on a tie), or none. If no slot is free, a new packet of either kind takes that one's, and `hold` returns a `Dropped` whose `reason` is `:expired`, and not `:displaced`. Until then, `is_holding`, `drop_stale` and `leave` treat it like any other packet, and if it goes that way, that's its report.
- **A frame that was offered in time** can be acknowledged after its packet has expired. It then counts as delivered, unless it has been reported already. So a packet that's reported as expired may have arrived, if its acknowledgment was late or lost.
- **To hang up,** call `withdraw(tablet, kind)`. It removes all of those packets, expired or not, and returns how many went. Whether the tablet counts as awake doesn't change.
- **On your own channel,** ask for each frame as you send it, retries included, since one that you keep can't be called back. Never pass in a time that hasn't come yet, as what expires by then may stay expired.

## When a call rings within the limit
`margin` has to cover the time that it takes to fetch a call. In a `Network` that loses nothing, a call rings within `ring_limit` if no other call packet is held meanwhile, and `margin` and the beacon interval are each at least:
- 3 times `airtime`, with one tablet. The default margin of 2 ms covers an airtime of up to 666 µs.
- 2n + 3 times `airtime`, with n tablets, whatever their background traffic. The defaults cover two tablets, and five call for 3.25 ms.

Less than that is accepted, but a call can then be late. With one tablet, a `margin` of 0s and a limit of 1 s, it can take 1000.499 ms. With the defaults, and background traffic waiting for all the others, a call to one of 2,040 tablets took 1.92 s. A lost beacon or other calls can make it late too. At 20% loss, 4% of calls rang later than the 1 s limit, and the slowest of 10,000 took 3.8 s.

On your own channel, `margin` also has to cover what the tablet's clock drifts between two beacons that it hears. With the defaults, that allows 0.2%. A slower clock can miss a beacon, and ring one interval later.

## What's proved
These hold for all inputs, though they don't rule out a panic. Only reading a beacon is proved never to panic, whatever its bytes. No proof follows a packet from end to end. That it arrives once, and that a call rings in time, are [only tested](#whats-only-tested).

A packet is *waiting* if it's held and hasn't expired.

**Beacons and frames**
- A beacon, as a tablet reads it, flags that tablet exactly when a packet is waiting for it. Its slice never begins or ends with an empty byte.
- The access point offers frames only to tablets that it believes are awake. It starts to believe that only at a tablet's own wake notice, and stops at its doze notice.
- While a packet is waiting for any of those tablets, there's a frame on offer, and calls go first.
- A frame carries its tablet's oldest waiting packet of that kind, byte for byte, and so never one that has expired. `has_more` is set exactly when another is waiting for that tablet.
- A packet's gap counts from its tablet's previous accepted packet of the same kind, or from when the tablet joined.

**Keeping and removing packets**
- An accepted packet is kept, byte for byte, until it's acknowledged, reported or withdrawn, or its tablet leaves. It's reported when `hold`, `collect_expired` or `drop_stale` returns it.
- A packet that's reported was held, and is gone for good, so it can't be offered or reported again.
- Acknowledging a frame removes its packet, even one that has expired since it was offered.
- A packet is given exactly its own lifetime, or else its kind's, and that never changes. It doesn't expire early, so long as the times that you pass in never go back.
- `collect_expired` removes the packet that expired first (the lowest serial on a tie), and returns none only if none has expired.
- `withdraw` removes all of a tablet's packets of one kind and no others, and leaves every tablet awake or asleep as it was. It fails exactly when the tablet hasn't joined. It and `leave` return how many packets went.
- Joining, leaving, holding, collecting, withdrawing, dropping, sending and writing beacons allocate no memory.

**A full store**
- `hold` drops a packet only if no slot is free. If any has expired, it drops the one that expired first, and displaces nothing.
- A background packet that's displaced is the first in [the order above](#when-the-store-is-full).
- A packet for another tablet never displaces a tablet's only packet while some tablet holds two or more background packets. But a tablet that also holds calls can lose its only background packet to a download, and one tablet's calls can push out everyone's background packets.
- Holding, sending or dropping background traffic never removes a waiting call, or changes its bytes.
- A call displaces another only if every slot holds a waiting call. The one that goes is the newest of the tablet that holds the most (the lowest id on a tie), and never its oldest. That tablet has to hold at least two more than the new packet's tablet does.
- A packet that fits a slot, for a tablet that has joined, is refused only if every slot holds a waiting call. Even then, a call packet is accepted if some tablet holds at least two more than the new packet's tablet does.

**Memberships and identities**

These tell access points apart only if you give them different identities.
- An access point keeps the identity that it was given, and its memberships, its frames and its beacons, as a tablet reads them, all have it.
- A tablet that joins inherits no packets, and its id isn't given out again until `leave` is called for it.
- No two joins at an access point get the same membership number. A frame has the number of the membership that its packet was accepted for.
- `hear_notice` succeeds exactly when the notice has this access point's identity, and is from the membership that now has the id that you pass in. Any other notice changes nothing, and nor does `frame_sent` for another identity or a membership that has ended.
- A tablet keeps the membership that it was given, and its notices have that identity and number. A frame is `for_another` exactly when it has another identity or is for another membership, and then it changes nothing.
- A beacon with another identity changes nothing in a tablet. Below, a beacon means one of its own access point's.

**When a tablet dozes**
- A doze's deadline is at most `ring_limit` after its start, and is never put off. A `tick` at that deadline turns the radio on. Calling it on time is up to you.
- Each doze is timed to end one `margin` before a beacon, by the schedule in the last one that the tablet heard. This leaves out clock readings and limits of more than 4,000 years.
- When it wakes, its radio stays on for a beacon interval and two margins, unless it hears a beacon or a frame of its own first.
- Once a beacon has flagged it, it dozes exactly when its doze notice is acknowledged, or `max_tries` notices in a row have gone unanswered, whatever beacons came between them. If the last was a wake notice, it dozes for no more than a beacon interval.
- If its radio is on, a `tick` at its deadline makes it doze or start its doze notice. So does a beacon that doesn't flag it, unless it's staying awake after a packet. It never sets a deadline in the past.
- The wait that it has learned for calls changes only with its own call frames, and the same goes for background packets.
- After a frame with nothing behind it, its deadline is the end of whichever wait runs out last.
- While it's fetching or staying awake after a packet, no beacon cuts those waits short. But a beacon that flags it starts a wake notice, and if that goes unanswered, it can doze with a wait still running.
- While a call is under way, it doesn't head for a doze until at least `wake_cost` after the last call frame that it heard. The only exceptions are when a notice goes unanswered, or it hears neither a promised packet nor a beacon.

**A `Network`**
- `hold`, `collect_expired` and `drop_stale` remove no packet but the one that they report, and holding or dropping background traffic removes no waiting call. `withdraw` removes just the packets that it's asked to. `add_tablet` and `set_loss` remove none.
- `run_until` hands no frame to a radio that's off. It hands over a frame at the very time that it's offered, and acknowledges none that it hasn't handed over.
- `run_until` never calls `hold`, `collect_expired`, `drop_stale`, `withdraw` or `leave`.

## What's only tested
- From end to end, payloads arrive intact, once and in order, or are reported as dropped. This is simulated with up to 60% loss, and while packets expire or stale ones are dropped.
- A tablet tells a `fresh` frame from a `repeat`. A `Network` hands each frame to the right tablet, and the fresh ones to your `deliver`.
- `join` succeeds while an id is free, and a beacon gives the right time until the next.
- A `Network` passes on the right lifetimes and times, so that none of its packets expires early or arrives late.
- Which packet of a kind is stale, and whose turn is next. These are compared with a plain version.
- In a `Network` that loses nothing, a radio stays on for `wake_cost` after each packet of a call that's under way, however crowded the channel is.
- A call stays prompt through jitter, missing packets, key frames and bursts of background traffic. A tablet dozes once the wait after a call is over, and through a trickle of background traffic.
- A frame finds a radio off only on a channel that loses things. `frames_to_dozing` is compared with the time that each radio was on.
- A call rings within the limit on the terms above. That's tried at the least margin, with up to five tablets, and on both sides of the edge for a lone tablet's airtime and for a slow clock.
- A tablet whose clock drifts keeps hearing its beacons. A `Network` has one clock, so that's tried on a simpler link.
- The access point gives up after `max_tries`, a tablet picks the cheapest of its candidate waits, lengthens it only as far as a call that's under way needs, and saves power, and the rest of the simulation is right.

Indexes and sums that aren't proved safe are checked at run time.

## Speed
Build the benchmark with `stet build bench/main.stet -o tmp/bench`. With 2,040 tablets and 160-byte packets, holding, sending and acknowledging a packet took about 70 ns, and writing the longest beacon took 20 ns. Simulating all of them for three days took 90 seconds.

Picking a background packet to displace searches no slots. It ranks again each tablet whose packets have changed since the last pick, which is usually one or two, and took 0.13 ms for all 2,040. Holding a packet in a full store took about 200 ns for one tablet's download, and 450 ns with traffic for them all. The ranking takes about 170 KB, whatever the size of the store.

A lifetime costs time that's logarithmic in `slot_count`, and holding a packet and letting it expire took about 500 ns. `next_frame` changes nothing, so each call steps over any packets in its way that have expired since the last `write_beacon` or `frame_sent`. Keeping track of lifetimes takes about 130 bytes for each slot, whether or not you use them.

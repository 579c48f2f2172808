# Reviews

## 2027-01-08, at a8d083b
One bug, in how a tablet learns its wait. None in the store, the order of displacing or the beacons.

### What I tried
All of it was through a separate program that imports the package.
- README.md's two examples and the demo, which print what it says.
- The access point against a model written from the ticket and README.md: 50,000 random runs, with 1 to 14 slots, many ties, lifetimes, late acknowledgments, hanging up and ids that are given out again.
- 20,000 random networks, with losses of up to 100%. Every packet arrived once, in order and in time, or was reported.
- 30,000 networks of up to 70 tablets, at the least margin that's promised to do. No call rang late.
- Stores of up to 10 million slots, whose times grew in proportion, a store with one slot of 0 bytes, and the longest limits, costs and lifetimes.
- Voice and video calls, with bursts, pauses and loss, and the gaps that README.md and NOTES.md name.

### Bug: a burst of call packets makes a tablet doze in mid-conversation
- **Input:** a default `Network` with one tablet and no loss, and a minute of video call. Every 40 ms from 0 s, hold 4 `:call` packets at once. Every 50th time, hold 17 in their place, as for a key frame.
- **Right answer:** once the call is under way, the tablet stays awake and gets each packet within a few milliseconds. No gap is over 40 ms, against a `wake_cost` of 200 ms, and README.md says that "by default it stays up through a conversation or a quick burst". That's what happens with key frames of 16 packets, where only the 68 packets held during the first doze are over 200 ms late.
- **What it did:** it dozed after the key frames, and the picture froze 28 times, for up to 936.5 ms. Of 6,390 packets, 2,156 came over 200 ms late, and with a lifetime of 200 ms, that many never came. With 17 packets every time and that lifetime, four in five never came.
- README.md's rule of the last 16 gaps allows this, so the rule and the promise disagree.

### For the owner to decide
Each of these follows README.md or NOTES.md, but could hurt a user. The worst come first.
1. **Replacing the access point gives one tablet another's mail.** Edith's tablet joins, gets one call packet and keeps running. Walter's is the first to join a new `AccessPoint`, and is sent a call and a message. Edith's passes on his message as `fresh`, and takes his call for a `repeat`. Both are acknowledged, so he gets neither and nothing is reported. A restart would do this, and a tablet can't tell that there has been one.
2. **One tablet's calls can push out and shut out everyone's mail** (the open question in NOTES.md). With 39 tablets holding one message each, 1,024 call packets for the 40th displaced all 39. A minute of voice, at 50 packets a second, for a tablet that's out of range had every background packet refused from 20.5 s on. They still were an hour later, and so was a new ring for that tablet. A lifetime of 200 ms on the voice prevents this, but one of 30 s doesn't while the voice lasts, and the default is none.
3. **A short break in a call becomes a second of silence.** With voice every 20 ms, one pause of 200 ms silenced it for 1.02 s. In an hour at 20% loss, the longest silence was 2.1 s, and at 5% it was 21.5 ms.
4. **A tablet on a poor link can go flat.** With one message held and its notices unheard, its radio was on 61% of the time. With its notices heard but every frame lost, as could happen to long frames, it was on all the time, which README.md doesn't mention. Neither ends until the packet goes.
5. **A tablet with calls waiting can lose its only message to a download,** as the ticket's case 5 asks. One with 512 call packets and a message lost the message to the 512th packet of another's download.
6. **The default margin is too short for a large site.** With background packets waiting for all the others, a call rang in 920 ms among 40 tablets, 1.025 s among 250 and 1.92 s among 2,040, against a limit of 1 s.

## 2027-01-08, at b4c7ecd
Two more bugs in which a tablet dozes in mid-call. Neither needs a burst, and raising `wake_cost`, even to an hour, changed neither.

### What I tried
I looked where the review above didn't, through a separate program that imports the package.
- Voice as it comes from the internet, with jitter and with packets missing before they reach the access point.
- A channel of my own, with delays both ways, so that frames, notices and acknowledgments cross. In 10,000 random runs, with up to 40% loss and clocks that drift or start below zero, no packet was lost unreported, passed on twice or out of order, or reported twice.
- Two access points in earshot, a tablet that restarts, up to 100 calls at once, and repeated acknowledgments in a store of a million slots.
- Networks that are copied or run in tasks, and extreme seeds. Those were fine.

### Bug 1: a few milliseconds of jitter silence a call for a second
- **Input:** a default `Network` with one tablet and no loss. Hold `:call` packet n at n × 20 ms, for n from 0 to 1,499, but hold packet 992 8 ms early, at 19.832 s.
- **Right answer:** the tablet stays awake, as it does if the early one is packet 991 or 993. No gap is over 28 ms, against a `wake_cost` of 200 ms, and README.md says that "by default it stays up through a conversation".
- **What it did:** it dozed after packet 992, and the call was silent for 968.5 ms. Packets 1,008 and 1,024 do the same.
- **In an ordinary call:** delay each packet by a random 0 to 10 ms, so that no gap is over 30 ms, and give each a lifetime of 200 ms. In ten minutes, with six seeds, the call went silent 28 to 36 times, for up to 1.02 s, and 1,069 to 1,373 of 30,000 packets never came. With delays of 0 to 5 ms, it never did.
- A gap of 12 ms and then fifteen of 20 ms give a `linger(:call)` of 24 ms, but with the 12 ms last it's 40 ms. README.md's rule allows both, as they cost the same.

### Bug 2: a tablet dozes at a gap that's exactly as long as its wait, however often that comes
- **Input:** the same `Network`. Hold `:call` packet n at 7 ms + n × 20 ms, for n from 0 to 3,499, with a lifetime of 200 ms. Leave out every tenth (n = 9, 19 and so on), as if it were lost on its way to the access point.
- **Right answer:** once the call is under way, every packet arrives. Any 16 gaps include one of 40 ms, and by README.md's rule, waiting that out costs less than the 200 ms for a packet that it "wouldn't have waited for". They do all arrive if the call starts at 0 ms in place of 7 ms.
- **What it did:** of the 2,700 packets held from 10 s on, 1,800 never came, in 50 silences of up to 1.03 s. Every start from 1 ms to 19 ms lost at least as many.

### For the owner to decide
These follow README.md or NOTES.md, or neither speaks of them. The worst come first.
1. **A neighbor's beacons can stop a tablet from ringing for good.** A beacon doesn't say whose it is, and README.md doesn't tell your link to keep others' out. With an idle access point in earshot, 50 ms out of step, a tablet missed one of its own beacons, at 9 s, and from then on woke only for the neighbor's. A call held at 60 s hadn't rung 59 minutes later. Without the neighbor, it rang in 400 ms.
2. **One missing voice packet can cost a second of the call.** This is item 3 above, but it takes a gap of only 40 ms. With 1% of packets missing at random, up to 1 ms of jitter and a lifetime of 200 ms, ten minutes had 121 silences, and 15% of the packets that were held never came.
3. **A tablet that restarts can pass on a message twice.** If an acknowledgment is lost, and a new `Tablet` is made with the same membership, the retry is `fresh` again.
4. **Others' calls can keep a tablet awake without its mail.** With voice for 70 others, which by itself takes 88% of the channel, a tablet's one message hadn't come after 50 s, and its radio was on for 49 s. With 40 others, it came in 830 ms.
5. **Acknowledging a frame twice is slow while expired packets go uncollected.** With 900,000 of them for that tablet, each repeat took 1.5 ms, against under 1 µs for the first.

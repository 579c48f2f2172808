# Reviews

## 2027-01-08, at a8d083b
One bug, in how a tablet learns its wait. None in the store, the order of displacing or the beacons.

### What I tried
All of it was through a separate program that imports the package.
- README.md's two examples and the demo, which print what it says.
- The access point against a model written from the ticket and README.md: 50,000 random runs, with 1 to 14 slots, many ties, lifetimes, late acknowledgments, hanging up and ids that are given out again.
- 20,000 random networks, with losses of up to 100%. Every packet arrived once, in order and in time, or was reported.
- 30,000 networks of up to 70 tablets, at the least margin that's promised to do. No call rang late.
- Stores of up to 10 million slots, whose times grew in proportion, a store with one slot of 0 bytes, and the longest limits, costs and lifetimes.
- Voice and video calls, with bursts, pauses and loss, and the gaps that README.md and NOTES.md name.

### Bug: a burst of call packets makes a tablet doze in mid-conversation
- **Input:** a default `Network` with one tablet and no loss, and a minute of video call. Every 40 ms from 0 s, hold 4 `:call` packets at once. Every 50th time, hold 17 in their place, as for a key frame.
- **Right answer:** once the call is under way, the tablet stays awake and gets each packet within a few milliseconds. No gap is over 40 ms, against a `wake_cost` of 200 ms, and README.md says that "by default it stays up through a conversation or a quick burst". That's what happens with key frames of 16 packets, where only the 68 packets held during the first doze are over 200 ms late.
- **What it did:** it dozed after the key frames, and the picture froze 28 times, for up to 936.5 ms. Of 6,390 packets, 2,156 came over 200 ms late, and with a lifetime of 200 ms, that many never came. With 17 packets every time and that lifetime, four in five never came.
- README.md's rule of the last 16 gaps allows this, so the rule and the promise disagree.

### For the owner to decide
Each of these follows README.md or NOTES.md, but could hurt a user. The worst come first.
1. **Replacing the access point gives one tablet another's mail.** Edith's tablet joins, gets one call packet and keeps running. Walter's is the first to join a new `AccessPoint`, and is sent a call and a message. Edith's passes on his message as `fresh`, and takes his call for a `repeat`. Both are acknowledged, so he gets neither and nothing is reported. A restart would do this, and a tablet can't tell that there has been one.
2. **One tablet's calls can push out and shut out everyone's mail** (the open question in NOTES.md). With 39 tablets holding one message each, 1,024 call packets for the 40th displaced all 39. A minute of voice, at 50 packets a second, for a tablet that's out of range had every background packet refused from 20.5 s on. They still were an hour later, and so was a new ring for that tablet. A lifetime of 200 ms on the voice prevents this, but one of 30 s doesn't while the voice lasts, and the default is none.
3. **A short break in a call becomes a second of silence.** With voice every 20 ms, one pause of 200 ms silenced it for 1.02 s. In an hour at 20% loss, the longest silence was 2.1 s, and at 5% it was 21.5 ms.
4. **A tablet on a poor link can go flat.** With one message held and its notices unheard, its radio was on 61% of the time. With its notices heard but every frame lost, as could happen to long frames, it was on all the time, which README.md doesn't mention. Neither ends until the packet goes.
5. **A tablet with calls waiting can lose its only message to a download,** as the ticket's case 5 asks. One with 512 call packets and a message lost the message to the 512th packet of another's download.
6. **The default margin is too short for a large site.** With background packets waiting for all the others, a call rang in 920 ms among 40 tablets, 1.025 s among 250 and 1.92 s among 2,040, against a limit of 1 s.

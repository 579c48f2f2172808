# Notes

## Rules that must always hold
These take a link that keeps messages in order, and a clock that never goes back. A packet is waiting if it's held and hasn't expired.

1. My tablet's bit in a beacon is set exactly when a packet that hasn't expired is held for it.
2. Nothing is sent to my tablet while the access point knows that it's asleep.
3. My tablet never dozes for longer than its ringing delay limit.
4. Background traffic never pushes out a call that's waiting for me, even if my tablet holds the most, and never keeps one out.
5. Every packet that was accepted for me arrives once and intact, unless the access point's owner is told that it was dropped, expired or was withdrawn.
6. Held packets never take more memory than the store that was set aside at the start.
7. A packet that was accepted for me is never passed on by another tablet, even one that had my id before me or gets it after me.
8. A call displaces another that's waiting only from a tablet that holds at least two more, and never takes that tablet's oldest.
9. Background packets never change the wait that my tablet has learned for calls.
10. No packet is sent to my tablet once it has expired or been withdrawn, and none expires early.
11. Every accepted packet is still held, was acknowledged, or was reported to the access point's owner, and none is reported twice.
12. A packet for another tablet never displaces my tablet's only packet, counting both kinds, while some tablet holds two or more background packets.
13. Nothing is displaced while a slot is free, or has an expired packet in it.
14. On a link that loses nothing, once a call is under way, my tablet stays awake for at least `wake_cost` after each call packet.
15. A packet that was accepted for me is never passed on or acknowledged away by a tablet of an access point with another identity.
16. Nothing from an access point with another identity changes what my tablet does.

## Other rules
- The packets of one kind reach a tablet in the order in which they were accepted.
- Calls are sent before any background traffic, and tablets that are awake take turns.
- A packet that's reported as dropped, expired or withdrawn may have arrived all the same, if its frame was on its way or its acknowledgment was lost.
- A packet that's too large, or is for an id that hasn't joined, is refused without taking an expired packet's slot.
- A tablet that misses `max_tries` frames in a row is taken to be asleep, and its packets are kept. A missed frame counts even if its packet has since expired or been withdrawn.
- A tablet gives up once `max_tries` notices in a row, of either kind, have gone unanswered. If the last was a wake notice, it dozes until the next beacon that's more than a margin away. If it was a doze notice, it dozes as usual.
- If a beacon shows that a packet that a tablet was fetching is gone, the tablet still stays awake until both of its waits have run out.
- A tablet that hears neither a promised packet nor a beacon heads for a doze, even if a wait is still running.
- So does one that's still sending its wake notice at a beacon that doesn't flag it. But if a call is under way, its wait is still running and no try has gone unanswered yet, the tablet drops the notice and stays awake until both waits have run out.
- A ring limit is refused if it's shorter than one beacon interval and two margins.
- A tablet that joins gets the lowest free id, and counts as asleep.

# Notes

## Rules that must always hold
These take a link that keeps messages in order, and a clock that never goes back. A packet is waiting if it's held and hasn't expired.

1. My tablet's bit in a beacon is set exactly when a packet is waiting for it.
2. Nothing is sent to my tablet while the access point knows that it's asleep.
3. My tablet never dozes for longer than its ringing delay limit.
4. Background traffic never keeps out a call for me, and never displaces one that's waiting, even if my tablet holds the most. Another call displaces one only if my tablet holds at least two more than that call's does, and never takes my oldest.
5. Every packet that was accepted for me is still held, or has arrived once and intact, or was reported to the access point's owner as dropped, expired or withdrawn. None leaves the store unless it's acknowledged or reported, and none is reported twice.
6. Held packets never take more memory than the store that was reserved at the start.
7. A packet that was accepted for me is never passed on or acknowledged away by another tablet, even one that has my id before me, after me, or at an access point with another identity.
8. No packet is sent to my tablet once it has expired or been withdrawn, and none expires early.
9. Nothing is displaced while a slot is free, or has an expired packet in it.
10. A packet for another tablet never displaces my tablet's only packet, counting both kinds, while some tablet holds two or more background packets.
11. Background packets never change the wait that my tablet has learned for calls.
12. On a link that loses nothing, once a call is under way, my tablet stays awake for at least `wake_cost` after each call packet.
13. Nothing from an access point with another identity changes what my tablet does.

## Other rules
- Tablets that are awake take turns at being sent packets of one kind.
- A packet that's reported as dropped or withdrawn may have arrived all the same, if its frame was on its way or its acknowledgment was lost.
- A packet that's too large, or is for an id that hasn't joined, is refused without taking an expired packet's slot.
- A tablet that misses `max_tries` frames in a row is taken to be asleep, and its packets are kept. A missed frame counts even if its packet has since expired or been withdrawn.
- A tablet that gives up on a wake notice dozes until the next beacon that's more than a margin away.
- A tablet that hears neither a promised packet nor a beacon heads for a doze, even if a wait is still running.
- If a beacon doesn't flag a tablet that's still sending its wake notice, the tablet heads for a doze, even if a wait is still running. But if a call is under way, its wait is still running and no try has gone unanswered yet, the tablet drops the notice and stays awake until both waits have run out.
- A ring limit is refused if it's shorter than one beacon interval and two margins.
- A tablet that joins gets the lowest free id, and counts as asleep.

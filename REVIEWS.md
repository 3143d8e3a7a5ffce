# Reviews

## 2027-01-08, at a8329f2 (after the fish)

Two small bugs. None was found in the splits, the loads, the fish's rules or the saved stars.

### Bugs, worst first

1. **Pause and Mute ignore a tap while another finger holds Hurry.**
   - Input: on a touch screen (Chromium, 390 by 700, simulated touches), start First Thaw. Keep one finger on Hurry, and tap Pause with another. Then tap Mute.
   - Right answer: the game pauses, and the sound goes off. README.md says that pausing ends Hurry, and both the jump and Take back work from a second finger.
   - What it did: no dialog opened, and it wasn't muted. Once the first finger was lifted, the same tap paused it.
2. **The advice drops the fish before her next leap.**
   - Input: on First Thaw, pick up the fish with the first leap. Half a second later, begin a leap into open water. Press Z, and tap F to set the river going. She's back on her piece with the fish, and the Load is 7 kg.
   - Right answer: "She has the fish! …". README.md says that Take back returns everything to that moment, and that the advice mentions the fish "from when she picks it up until her next leap".
   - What it did: "She faces outward as the floe turns. A quick tap turns it the other way."
   - Without going back, the line about Hurry also replaces it 15 seconds after the leap. The same happens to the mention of Take back after a swim, which README.md promises until her next leap too. The owner may want those two, and then README.md should say so.

### For the owner to decide

- **A green landing can leave the fish lying on her own piece,** if that has no kilogram to spare. The ticket has her always pick it up, and the green gives no warning. In the random games it happened 12 times, beside 172 pickups.
- **A game that can't be won goes on.** On a made-up river with Pip to fetch and one 7 kg floe, it hadn't ended after two minutes. The fish can bring this about too, since she can't put it down and it doesn't count toward the ice running out. That wasn't seen in the random games.
- **Starting over can't be undone, and Space can do it.** After a third swim, the result opens with Try again focused. One press of the jump key then throws away a game that Take back could have saved, and Z does nothing afterwards. R doesn't ask first either.
- **The rocks, and the thin tip of a floe, count as water.** No aim at or past the rocks was forecast as safe. After a game on each river, 0.2% of the ice on floes of 6 kg or more gave no foothold.
- **She can leave a phone's screen.** Worked out for 320 by 568, she was off it at some point in 19 of the 180 random games.

### What was tried

- 180 random games on the six rivers, at uneven frame rates, with rash leaps, leaps at the fish and about 780 tries at going back. In 4,995 landings no area was lost, no green leap sank her, and her piece was always under her and bore her load. The fish never jumped or left its point. No foothold that she leapt at lacked a crack, and she never sank over the shore.
- In Chromium: swimming home with the fish and taking that back, a double click on Back to the den, the keys once Take back has grayed, Z after a win, R twice and a reload straight after a win, another tab's stars, and random steps. Pictures of Last Ice and of the fish at the den at 320 by 568, and of Last Ice's pause dialog at 800 by 360.
- Two slips, planted in a copy: going back forgets the swims and the time, and the forecast works out the wrong crack. All 120 claims were still proved, though the tests caught both. README.md now says which parts of those rules are only tested.
- Not tried: other browsers, a real phone, and the sounds.

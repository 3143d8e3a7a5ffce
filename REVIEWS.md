# Reviews

## 2027-01-08, at a8329f2 (after the fish)

Two small bugs. None was found in the splits, the loads, the fish's rules or the saved stars.

### Bugs, worst first

1. **Pause and Mute ignore a tap while another finger holds Hurry.**
   - Input: on a touch screen (Chromium, 390 by 700, simulated touches), start First Thaw. Keep one finger on Hurry, and tap Pause with another. Then tap Mute.
   - Right answer: the game pauses, and the sound goes off. README.md says that pausing ends Hurry, and both the jump and Take back work from a second finger.
   - What it did: no dialog opened, and it wasn't muted. Once the first finger was lifted, the same tap paused it.
2. **The advice drops the fish before her next leap.**
   - Input: on First Thaw, pick up the fish with the first leap. Half a second later, begin a leap into open water. Press Z, and tap F to set the river going. She's back on her piece with the fish, and the Load is 7 kg.
   - Right answer: "She has the fish! …". README.md says that Take back returns everything to that moment, and that the advice mentions the fish "from when she picks it up until her next leap".
   - What it did: "She faces outward as the floe turns. A quick tap turns it the other way."
   - Without going back, the line about Hurry also replaces it 15 seconds after the leap. The same happens to the mention of Take back after a swim, which README.md promises until her next leap too. The owner may want those two, and then README.md should say so.

### For the owner to decide

- **A green landing can leave the fish lying on her own piece,** if that has no kilogram to spare. The ticket has her always pick it up, and the green gives no warning. In the random games it happened 12 times, beside 172 pickups.
- **A game that can't be won goes on.** On a made-up river with Pip to fetch and one 7 kg floe, it hadn't ended after two minutes. The fish can bring this about too, since she can't put it down and it doesn't count toward the ice running out. That wasn't seen in the random games.
- **Starting over can't be undone, and Space can do it.** After a third swim, the result opens with Try again focused. One press of the jump key then throws away a game that Take back could have saved, and Z does nothing afterwards. R doesn't ask first either.
- **The rocks, and the thin tip of a floe, count as water.** No aim at or past the rocks was forecast as safe. After a game on each river, 0.2% of the ice on floes of 6 kg or more gave no foothold.
- **She can leave a phone's screen.** Worked out for 320 by 568, she was off it at some point in 19 of the 180 random games.

### What was tried

- 180 random games on the six rivers, at uneven frame rates, with rash leaps, leaps at the fish and about 780 tries at going back. In 4,995 landings no area was lost, no green leap sank her, and her piece was always under her and bore her load. The fish never jumped or left its point. No foothold that she leapt at lacked a crack, and she never sank over the shore.
- In Chromium: swimming home with the fish and taking that back, a double click on Back to the den, the keys once Take back has grayed, Z after a win, R twice and a reload straight after a win, another tab's stars, and random steps. Pictures of Last Ice and of the fish at the den at 320 by 568, and of Last Ice's pause dialog at 800 by 360.
- Two slips, planted in a copy: going back forgets the swims and the time, and the forecast works out the wrong crack. All 120 claims were still proved, though the tests caught both. README.md now says which parts of those rules are only tested.
- Not tried: other browsers, a real phone, and the sounds.

## 2027-01-09, at fe8cb72 (the same code, where the last review didn't look)

Two more bugs, both in how presses reach the buttons. None was found in the rules, the drift or the saved stars. The two above haven't been fixed.

### Bugs, worst first

1. **A finger that's on the river when the result opens presses whichever button appears under it, and can throw the game away.**
   - Input: on a touch screen (Chromium, 390 by 700, simulated touches), start First Thaw and fall in three times. In the 1.2 seconds after she reaches the den, put a finger on the river at (111, 430), as if to gather the next jump. Lift it once the result has opened.
   - Right answer: the result stays, with Take back and Back to the den. The press began on the river, where the advice says to "press and hold anywhere", and no button was there then. With a mouse, the same steps leave the result open.
   - What it did: it pressed Try again. The game started over at 0 leaps, with nothing to take back. At (279, 430) it pressed All rivers. After a win, a finger where "On to Alder Bend" appears started that river, though the stars were saved.
   - It happened with holds of 0.3, 0.8 and 2.5 seconds. A real phone may treat the longer ones as long presses, and not as taps.
2. **Take back acts on a mouse press that began on another button.**
   - Input: on First Thaw, make one leap. Press the mouse on Pause or Mute, drag away from it, and let go over Take back.
   - Right answer: nothing, since Take back was never pressed.
   - What it did: it took the leap back. There's no redo, and a take back costs the star for dry paws.

### For the owner to decide

- **Stars from different games don't add up.** Alder Bend was won dry in 18 leaps, and then in 15 with one taken back. Each of its three stars had then been shown as earned, but two were saved.
- **Escape on the result of a loss throws the game away,** as Space does above. It goes to the title, and Z then does nothing. A moment earlier, the same key pauses.
- **Z, F, R and M do nothing on a Russian keyboard layout** (simulated). Space and the buttons don't depend on the layout.
- **Letting go of the left mouse button does nothing while the right one is down.** She goes on gathering, and leaps when the right one comes up. Hurry stays on in the same way.
- **After the third swim, the advice says "Leap on"** as she trots in, though she can't leap again. It showed for 0.15 seconds by the den.

### What was tried

- The built site in Chromium, played to a win on all six rivers with the sound on. Each gave the same leaps, swims and fish as the native code, saved the right stars, and logged no error.
- Those six results and a loss at 17 sizes, from 320 by 480 to 1920 by 1080: none was cut off or needed scrolling. The title scrolls on small screens, and at 480 by 320 it does so sideways too.
- Pausing just before a result, a click outside the pause dialog over Take back, a hold straight after a dialog's button, Tab, Caps Lock, and storage that's blocked, which gives a notice. In forced colors, the pause dialog loses its three swatches.
- Waiting 2, 10 and 60 minutes on each river. No floe's middle left the pool, and the autopilot then won all 18 games dry. It also won each river at 144 and 360 frames a second.
- 24 games of 20 minutes that shaved the ice into as many as 155 pieces, with some leaps onto her own floe. None panicked. In the 20 whose figures were read, every green landing gave the forecast piece, and every foothold that she aimed at had a crack.
- Late on Last Ice at 1280 by 720, a frame took about 9 ms, with or without Hurry. The heap stayed under 3 MB through eight minutes of frames on the title.
- Not tried: other browsers, a real phone, a screen reader, and listening to the sounds.

# Every Landing Cracks It

This is a one-button game for the browser. A fox fetches her cubs across a river as the spring ice breaks up. Each landing splits a floe along the line of her jump, and no new ice arrives, so what she breaks on the way out is gone for the way home.

It's written in Stet, whose pages are experimental, and it has only been tried in Chromium.

## Make a first leap

1. Run `stet run` in this folder, and open http://127.0.0.1:8080.
2. Choose **Play First Thaw**, and hold Space. A ring moves out from the fox.
3. Let go when the ring is on a floe, and is green. She lands there, and the floe cracks in two.

This command makes that leap for you, and prints what the page then says:

```sh
stet eval site/src/app.stet <<'END'
tab = open_tab("/"); tab.click("Play First Thaw"); tab.key_down("space"); wait(600ms); tab.key_up("space"); wait(1s); tab.screen()
END
```

Among its lines are these:

```
1 First Thaw Pip is waiting Load 6 kg Leaps / par 1 / 8 Warmth (3 of 3) [Mute] [Pause]
[Take back]
She faces outward as the floe turns. A quick tap turns it the other way.
```

## How to play

### Jumping

- **Hold** Space, the mouse button or a finger to gather a jump, and **let go** to leap. Only the one that began the jump can end it.
- Her reach grows and then shrinks. Letting go when it's back to nothing calls the jump off, and so does pausing or looking away.
- She faces outward from her floe as it slowly turns, and on a bank her gaze sweeps to and fro. **Tap** to turn the other way.
- She lands on the spot that was marked, even as its floe drifts. She scrambles onto ice that she only just misses, and lands on any that drifts under a leap at water.

### The ice and the cubs

- A floe's number is the kilograms that it bears. Her load is her own 6, and 1 to 5 more with a cub. White ice bears twice that load, blue ice bears it once, and dark ice doesn't.
- The crack passes just beside her paws, on the side away from the floe's middle. So landing in the middle halves a floe, and clipping its edge saves most of it.
- While you hold, the piece that she'd be left on is green if it would bear her load, and red if it wouldn't. Too small a piece sinks her, even over the shore.
- A scrap or a tip that's too narrow for her paws counts as water, and doesn't crack. The rocks, and all that's past them, count as water too.
- If she falls in, she swims back to where that crossing began, and keeps hold of what she carries.
- Ashore, she trots along the bank by herself, to her den or to the cub that she landed nearest to.
- You win when every cub is home. You lose at the third swim, or when she's ashore and no floe could bear her with the heaviest cub that's still away. Any floe of that size keeps the game going, even if it's out of reach, couldn't take a crack or couldn't bear the fish too.

### The fish

- Each river has one fish, which she can bring home for supper. It earns no star, isn't saved, and doesn't alter how the ice drifts or cracks.
- It starts on the smallest floe that bears 12 kg, halfway from the middle to the furthest corner. It keeps that spot of ice through every crack, even one that sinks her.
- She picks it up as soon as she rides its piece, with or without a cub, and it adds 1 kg to her load. If the piece couldn't bear that too, she stays dry and leaves it lying.
- She carries it in her mouth, or across her back if a cub is there, until she's next at the den. There it stays. The result only mentions it if it's there when she wins.
- On a small screen it's drawn larger than life. A floe's number moves aside for it.

### Going back

- **Take back** (Z, or its button) returns everything to the moment when she began to gather her last leap, with nothing gathered. Each press goes back one more leap, and there's no redo. Taps and called-off jumps aren't leaps.
- **Back to the den** takes back every leap since she last brought a cub home, or since the start. If there are none, it takes back the trip before.
- Both are in the pause dialog and in the result of a loss. They call off any jump, and close any dialog. Everything then stands still until you press the jump or Hurry, which acts as usual.
- With no leap to take back, or after a win, they do nothing. The dialogs leave them out, and the button in play is grayed.
- The result says how many leaps were taken back. Only starting afresh forgets them.

### Hurrying

- **Hurry** (F, or its button) runs the game three times as fast for as long as any key, mouse or finger holds it, except while she gathers a jump or is in the air. It costs no star.
- Pausing, looking away, going back, starting over and the result all end it.

### Stars

Each of the six rivers gives a star for winning, another for winning with no swim and nothing taken back, and a third for winning within par. Par counts only the leaps that stand. The browser remembers the stars of each river's best single game.

### The advice

- A line at the foot of the screen follows the game. Until her next leap, it mentions Take back after a swim, and says when she has picked up the fish or why she has left it.
- After 15 seconds of the game's time without a leap, it suggests Hurry instead, and after 25 it suggests starting over too.
- After going back and setting the river going, it's what it was at that moment, except that those seconds count afresh.

### Keys and buttons

- Escape pauses, R starts over at once and M mutes. Pause ends Hurry and calls off a jump, but Mute disturbs neither. The letter keys go by the letter typed, so a keyboard without those letters needs the buttons.
- A button acts once, and only on a press that began on it while it wasn't grayed. All but Hurry act as they're let go, so a press that's canceled or slides off does nothing.
- A press that began before a dialog opened does nothing in it, and takes nothing back. One on Mute still mutes.
- Another finger never stops a tap, unless it slid on the title and has stayed down since. A finger can scroll a tall dialog from anywhere but its buttons, and can't pinch to zoom it.
- A dialog's first choice is highlighted, and Space or Enter presses it unless you move the focus. On a loss that's Take back, and Escape leaves the result open, so those keys don't discard the game. Try again and All rivers do, without asking.
- On a win, the first choice is the next river, or the last one again. Escape goes to the title.

## What's proved

`stet prove` shows that these hold in every game. A floe's outline has whole-number corners, so its area is exact, and so is whether her paws are on it. No proof is about what's drawn. All but the last group are about play as it goes forward.

**The ice**

- A split makes exactly two closed outlines, each with some area, which add up to the original's. Any point of the original is on just one of them.
- Ice only changes shape at the end of a leap, so the river always has the area that it began with.

**Leaps**

- Letting go makes the leap that she was aiming. A leap at a bank ends on that spot, even if a floe is touching it, and a leap into open water is a swim. Neither cracks anything.
- She can't get onto ice without cracking it. A landing splits just the floe that she hit, and she stays dry exactly when the piece under her paws bears the load that she leapt with.
- The green or red that you see as you hold is a forecast. It calls ice safe exactly when the piece that it shows would bear her load. It never calls water safe, and only shows a bank for a leap that ends there.

**The fox**

- Whenever she rides a floe, it's under her paws and bears her whole load. She stays on that piece until she leaps, however it's jostled.
- Only a leap gets her across, since a swim or a trot ends on the bank that it set out for. Each fall counts as one swim.

**The cubs**

- She carries one cub at most. She only takes it up on the far bank, and only lets go of it once it's home.
- The number of cubs at home never falls, and only rises when she trots home carrying one.

**The fish**

- There's always just one, on the ice, with her or at the den. It starts on the smallest floe that bears 12 kg, and keeps its spot of ice until she picks it up.
- She only picks it up by landing on its piece and staying dry, and only leaves it lying there if that couldn't bear 1 kg more. It adds 1 kg to her load exactly while she has it.
- She keeps it until she's at rest on the home bank, and from then on it's at the den.

**Time, endings and stars**

- A frame that takes no time changes nothing.
- A game only ends when she's at rest on a bank, and there it's won or lost exactly as "The ice and the cubs" says. Bringing the last cub home wins it, whatever else has happened.
- A game earns exactly the stars that "Stars" gives, and recording it never takes one away.

**Going back**

- A snapshot is kept from when she began to gather each leap, and none for a tap or a called-off jump.
- Take back restores exactly the last snapshot, and Back to the den the first that has as many cubs home as the last. Earlier ones are left alone, and each leap that's undone moves to the count of those taken back.
- She's then free to leap, with nothing gathered, and the river has all its ice. Any floe that she rides is under her paws and bears her load. No frame moves the game while it's still.
- With no leap, or after a win, going back changes nothing.

Two things are checked as the game runs. A crack is only used if both its pieces have some area. Without such a crack, the forecast shows water, she falls in and the floe stays whole. And the page panics if a river starts with a floe of no area, or with the fish off the ice.

## What's only tested

`stet test` checks these on examples and on generated games. It needs Chromium, and takes several minutes.

- The formulas for an outline's area, and for whether a point is on it, are the right ones. So is the mapping from an outline to the river.
- She aims at the right spot, and the right bank or floe is found there.
- Every foothold has a crack, which stays on the floe and within 8 units of the jump's line, where she's about 70 long. Neither piece crosses itself.
- A leap makes the very pieces that were forecast, so green ice never sinks her. Neither piece jumps as it breaks off, and nor does the fish.
- She turns, trots only on land, swims only in water and fetches the nearest cub. On the home bank she only rests at the den.
- The fish starts halfway to the edge, and doesn't affect the ice. The current and the jostling keep the ice in the pool.
- A snapshot has everything just as it was, so going back is the same as playing again without those leaps. Back to the den leaves her at the den.
- Every river starts properly, and can be won without a swim and within par.
- Hurry takes three steps a frame, or one while she jumps. They're the usual steps, so what's proved holds for them.
- The keys, buttons, fingers, dialogs, advice, scoreboard and saved stars work as described above.
- The canvas shows the banks, the white and blue ice, the fox, her aim, the cubs and the fish where the rules have them, and in the right colors. Dark ice is only tested for its color, and the numbers' words only before they're drawn.
- The numbers are clear of her, her dots and the fish. On screens from 320 pixels wide, the scoreboard fits, the cubs' names are clear, no button or advice covers the pool or the den, and the pause dialog needs no scrolling.

Nothing checks the scenery, or how the sounds sound.

## The code

Everything is in site/src.

| Files | What they hold |
|-|-|
| outline, fracture, floe, ice, plane | Exact shapes, where they crack, all the ice on a river, and vectors |
| river, drift | The banks, the current and the jostling |
| family, fish, fox, game, moves, forecast | The rules of play |
| attempt | A game with the moments that it can go back to |
| level, records, coach, autopilot | The six rivers, the stars, the advice, and the player behind the title |
| session, stage, progress | Which screen is showing, the game that's on the river, and the saved stars |
| controls, clock, sound | What's held down, the steps in each frame, and the sounds |
| keys, pointer | The keyboard, and the mouse and fingers. Read pointer before you add a button |
| app, title, scoreboard, dock, dialogs, button | The views |
| paint/ | All that's drawn on the canvas |
| \*.tests | The tests of the file that has the same name |
| page_tests/ | The tests that play on the page: jumping, fish, going_back, hurrying, stars, advice, keys, buttons, pausing, result, layout and clock |
| test_helpers/, \*.fakes | What the tests share, for working the page and for setting up a game |

The page uses Stet's look, icons, dialogs and shortcuts. The advice doesn't use its pop-up notices, which stack up and vanish, because it has to be one line that stays. The result uses its plain dialog and not its alert, so that both dialogs can share one view.

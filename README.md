# Every Landing Cracks It

A one-button game on a canvas. A fox fetches her cubs across a river as the spring ice breaks up. Each landing splits a floe along the line of her jump, and no new ice arrives, so what she breaks on the way out is gone for the way home.

    stet run --watch    # serves it at http://127.0.0.1:8080
    stet test           # the page's tests need Chromium
    stet prove

It's written in Stet, whose pages are experimental. It has only been tried in Chromium.

## How to play

- **Hold** Space, the mouse button or a finger to gather a jump, and **let go** to leap. Her reach grows and then shrinks, and letting go when it's back to nothing calls the jump off.
- She faces outward from her floe, which slowly turns. **Tap** to turn it the other way.
- A floe's number is the kilograms that it bears. She weighs 6, and a cub from 1 to 5. While you hold, the piece that she'd be left on turns green if it would bear her, and red if it wouldn't.
- Land in the middle and a floe is halved. Clip its edge and most of it is saved.
- She fetches the cub that she lands nearest to, so you choose the order.
- If she falls in, she swims back to where that crossing began, and keeps hold of any cub. The game ends at the third swim, or when she's ashore and no floe could bear her with the heaviest cub that's still away.
- Escape pauses, R starts over and M mutes.

There are six rivers. Each gives a star for bringing every cub home, one for doing it without a swim, and one for keeping to its par of leaps. The browser remembers your stars.

## The rules

A floe's outline has whole-number corners, so its area is exact, and so is the answer to whether her paws are on it. That same outline is what's drawn.

**Proved**

- A split makes exactly two closed outlines, whose areas add up to the original's. It leaves every other floe alone, so the river always has the area of ice that it began with.
- Any point of the original is on just one of the two pieces. She's left on the piece that her paws are on.
- Whenever she rides a floe, her paws are on it, and it's large enough for her and any cub that she carries. After a crack, she stays dry exactly when her piece is that large.
- She stays on that piece until she leaps, however it's jostled. She can't get onto ice without making one more piece, and no ice changes shape except at the end of a leap.
- She carries one cub at most. The number of cubs that are home never falls, and only rises as she trots along the home bank.
- A game is only called won if every cub is home, and recording a game never takes away a star.

**Only tested**

- A crack follows the line of the jump to within 8 units, where she's about 70 long. Wherever she has a foothold a crack is found, and both pieces have some area and don't cross themselves.
- That she turns, leaps, swims and fetches cubs when she should. The proofs mostly say what can't happen.
- Which floe she comes down on, and the mapping between a floe's outline and its place on the river.
- A leap at ice or at a bank turns out just as it was forecast.
- The current and the jostling, which keep the ice in the pool.
- An autopilot can win each river without a swim and within par.
- The page: its figures, the colors of the ice and of the aim, saved stars, and jumps that are interrupted. The numbers on the canvas are tested as text, before they're drawn. Nothing checks how the sounds sound.

**Where the brief was silent**

- The crack passes just beside her paws, on the side away from the floe's middle.
- Her paws need a little room. A leap that only just misses a floe scrambles onto it, and a scrap that's too narrow for her paws counts as water, and doesn't crack.
- She allows for a floe's drift, and lands on the spot that was marked. If she leaps at water and ice drifts under her, she lands on that.
- On a bank there's no floe to turn her, so her gaze sweeps to and fro.

## The code

Everything is in site/src.

| Files | What they hold |
|-|-|
| outline, fracture, floe, ice | Exact shapes, where they crack, and all the ice on a river |
| river, drift | The banks, the current and the jostling |
| family, fox, game, moves, forecast | The rules of play |
| level, records, coach, autopilot | The six rivers, the stars, the advice, and the player behind the title |
| session, keys, sound | The page's state, its input and its sounds |
| app, title, scoreboard, dialogs | The views |
| paint/ | All that's drawn on the canvas |

It uses Stet's look, icons, dialogs and shortcuts. It leaves out toasts, because the advice is one line that follows the game, and not a pile of notices that time out.

# Every Landing Cracks It

A one-button game on a canvas. A fox fetches her cubs across a river as the spring ice breaks up. Each landing splits a floe along the line of her jump, and no new ice arrives, so what she breaks on the way out is gone for the way home.

    stet run --watch    # serves it at http://127.0.0.1:8080
    stet test           # the page's tests need Chromium
    stet prove

It's written in Stet, whose pages are experimental. It has only been tried in Chromium.

## How to play

- **Hold** Space, the mouse button or a finger to gather a jump, and **let go** to leap. Her reach grows and then shrinks, and letting go when it's back to nothing calls the jump off.
- She faces outward from her floe, which slowly turns. **Tap** to turn it the other way.
- A floe's number is the kilograms that it bears. She weighs 6, and a cub from 1 to 5. While you hold, the piece that she'd be left on turns green if it would bear her, and red if it wouldn't.
- Land in the middle and a floe is halved. Clip its edge and most of it is saved.
- She fetches the cub that she lands nearest to, so you choose the order.
- Each river has one **fish**, which she can bring home for supper. It weighs 1 kg, and earns no star.
- If she falls in, she swims back to where that crossing began, and keeps hold of any cub. The game ends at the third swim, or when she's ashore and no floe could bear her with the heaviest cub that's still away.
- **Take back** (Z) undoes her last leap, and **Hurry** (F) runs the game three times as fast while you hold it. Each has a button too.
- Escape pauses, R starts over and M mutes. The letter keys go by the letter typed, so a keyboard without those letters needs the buttons.

There are six rivers. Each gives a star for bringing every cub home, one for doing it with no swim and nothing taken back, and one for keeping to its par. Par counts only the leaps that stand. A river keeps the stars of its best single game, and the browser remembers them.

### The fish

- It starts on the smallest floe that bears at least 12 kg, halfway from the middle to the furthest corner. It drifts and turns with its ice, and stays on the piece beneath it when that cracks, even if she sinks.
- She picks it up as soon as she rides that piece, with or without a cub. From then on it adds 1 kg to her load, so the ice's colors and the green or red of a jump count it too.
- **If her piece bears her load but not 1 kg more, she stays dry and leaves the fish lying,** and the advice says why. So she never rides ice that can't bear her, and a green landing never sinks her.
- She keeps hold of it on the far bank and in a swim. She leaves it at the den the next time that she's there, with or without a cub, and it stays there.
- The advice mentions it from when she picks it up until her next leap, though the lines about a long wait may replace that. The result says "There's fish for supper." if it's at the den when she wins, and otherwise doesn't mention it.
- It isn't saved, and doesn't alter how the ice drifts or where it cracks. Nor does it count toward whether the ice has run out, which goes by her and the heaviest cub alone.
- There's always exactly one fish: on the ice, with her, or at the den. Going back puts it where it was then.

### Going back

- **Take back** returns everything to the moment when she began to gather her last leap, with nothing gathered. Each press goes back one more leap. Taps and called-off jumps aren't leaps, and there's no redo.
- **Back to the den** takes back every leap since she last brought a cub home, or since the start. If there are none, it takes back the trip before.
- Both are in the pause dialog, and in the result of a loss. They call off any jump, and close any dialog.
- With no leap to take back, or after a win, they do nothing. The dialogs leave them out, and the button in play is grayed.
- Afterwards everything stands still until you press the jump or Hurry, and that press acts as usual. The advice is then what it was at that moment, except that its 15 and 25 seconds of waiting count from the going back.
- The result says how many leaps were taken back. Starting afresh forgets them, but going back to the first leap doesn't.

### Hurrying

- Speed is normal while she gathers a jump or is in the air. Hurry then resumes, if it's still held.
- Letting go, pausing, looking away, taking back or starting over ends it, and so does the result. It costs no star.
- If a key and a finger both hold it, it lasts until both have let go.

### Buttons and dialogs

- A button acts only on a press that began on it, and at most once for that press. All but Hurry act as they're let go, so a press that's canceled or slides off does nothing. Nor does one that began while the button was grayed.
- A press that began before a dialog opened does nothing in it. If it was on Take back, it takes nothing back.
- Another finger never stops a tap, in play or in a dialog. Pause ends Hurry and calls off a jump, and Mute disturbs neither. A finger can scroll a dialog that's too tall, from anywhere but its buttons, but can't pinch to zoom it.
- On a loss, Take back is highlighted and has the focus, so Space or Enter takes back one leap. Escape leaves that result open. So neither Space nor Escape discards a lost game, unless you first move the focus to a button that does. R, Try again and All rivers act at once.
- On a win, Space or Enter goes on to the next river, or plays the last one again. Escape goes to the title.

## The rules

A floe's outline has whole-number corners, so its area is exact, and so is the answer to whether her paws are on it. The proofs are about those outlines and the rules of play. None is about what's drawn.

**Proved**

These are about play as it goes forward.

- A split makes exactly two closed outlines, whose areas add up to the original's. Each has some area, so each is smaller than the whole. A split leaves every other floe alone, so the river always has the area of ice that it began with.
- Any point of the original is on just one of the two pieces. She's left on the piece that her paws are on.
- Whenever she rides a floe, her paws are on it, and it's large enough for her load: herself, and any cub or fish that she carries. After a crack, she stays dry exactly when her piece bears the load that she leapt with.
- She stays on that piece until she leaps, however it's jostled. She can't get onto ice without making one more piece, and no ice changes shape except at the end of a leap.
- Letting go makes the leap that she was aiming. A leap at a bank ends on that spot of the bank, even if a floe is touching it, and cracks nothing.
- A leap that ends in open water is a swim, and cracks nothing. A landing that cracks the ice splits just the floe that she hit, in two, whether she then rides it or sinks.
- The forecast, which is the green or red that you see as you hold, calls ice safe exactly when the piece that it shows would bear her load. It never calls water safe, and only shows a bank for a leap that ends there. That she then gets the piece that it showed, so that green ice never sinks her, is only tested.
- She carries one cub at most, and keeps hold of it on the river. Each fall counts as one swim.
- Only a leap gets her across: a swim or a trot ends on the bank that it set out for.
- She only takes a cub up on the far bank, and only lets go of it once it's home. The number of cubs that are home never falls, and only rises when she trots home carrying one.
- A game only ends when she's at rest on a bank. There it's won exactly when every cub is home. Otherwise it's lost exactly when she has had three swims, or no floe could bear her with the heaviest cub that's still away.
- Only a win earns stars: one, another for no swims with nothing taken back, and another for keeping to par. Recording a game never takes away a star.
- A frame that takes no time changes nothing in the game.

These are about the fish.

- There's just one, and it's never lost in the water. It starts on the smallest floe that bears 12 kg.
- Until she picks it up, it stays on the same spot of ice, however often that ice is split.
- She only picks it up by landing on its piece and staying dry. She only leaves it lying on her piece if that couldn't bear 1 kg more. It adds 1 kg to her load exactly while she has it.
- She keeps it until she's at rest on the home bank, and from then on it's at the den. That she only rests there at the den is only tested.

And these are about going back.

- A snapshot of the game is kept from when she began to gather each leap, and none for a tap or a called-off jump. That it has everything just as it was, such as the swims, the cubs and the fish, is only tested.
- Take back restores exactly the last snapshot, and leaves the earlier ones as they were.
- Back to the den restores the first snapshot that has as many cubs home as the last. That she's at the den then is only tested.
- Afterwards she's free to leap, with nothing gathered, and the river has the area of ice that it began with. If she's on a floe, it's under her paws and bears her load.
- With no leap, or after a win, going back changes nothing. Otherwise the game is left still, and no frame moves a game that's still.
- Each leap that's taken back leaves the count of leaps, and joins the count of those taken back.

**Checked as it runs**

- Both pieces have some area because each crack is checked before it's used. If none is found, or it fails that check, she falls in and the floe stays whole, and the forecast shows water. That this never happens is only tested.
- An outline that a river starts with has to have some area, and the fish has to start on ice, or the page panics. A test starts all six rivers.

**Only tested**

The proofs take these on trust.

- That the formulas for an outline's area, and for whether a point is on it, are the right ones.
- A crack follows the line of the jump to within 8 units, where she's about 70 long. Wherever she has a foothold a crack is found, it stays on the floe, and neither piece crosses itself. The tests wear the rivers' own floes down to scraps.
- The spot that she's aiming at, whether it's on a bank, and which floe has a foothold there. Also the mapping between a floe's outline and its place on the river.
- A leap at ice makes the very pieces that were forecast, at steady and at uneven frame rates, and neither jumps as it breaks off.
- Where she is as she trots and swims. The proofs only know which bank she's at or making for. The tests see that she trots on land, swims in water, and gets there.
- That she turns, and fetches the nearest cub.
- That the fish starts halfway to the edge, and doesn't jump as its ice cracks. Also that the ice drifts and cracks just as it would with no fish on it.
- Where the fish is drawn, on the ice, with her and at the den, and that it's clear of its floe's number on a small phone. Also what the advice and the dialogs say of it.
- The current and the jostling, which keep the ice in the pool.
- Going back gives the same game as playing again from the start without what was taken back. That's tested on generated sequences of presses, waits and trips.
- Hurry. It takes the usual step up to three times a frame, so all that's proved of a step holds for it. That it takes three, or one while she jumps, is tested by comparing a page that hurries with one that waits, at 20 and 60 frames a second.
- Which keys, buttons and fingers go back, hurry or set a still game going, and what the advice says. After going back, the advice is compared with what the page had said at that moment, in random games.
- The rules for buttons and dialogs, with simulated touches. Each button in play and in the dialogs is tapped alone and among other fingers, and has presses dragged onto it and off it. Presses are held while a dialog opens, and a lost game gets random runs of Space and Escape.
- An autopilot can win each river without a swim and within par.
- What's drawn, by reading pixels back. White and blue ice, and the banks, are within a few units of where the rules have them, on a desktop and on a phone. She and her dots point the way that she'd leap, her piece and the mark are green or red as she'd stay dry or sink, and each cub is drawn where it is. Dark ice is only tested for its color, and what the numbers on the canvas say as text, before they're drawn. Her own floe's number shows beside her, and her dots leave a gap for the others.
- On a range of screens from 320 pixels wide, the buttons and the advice cover neither the pool nor the den, and the pause dialog needs no scrolling. On phones, the cubs' names are worked out to be clear of the cubs and the scoreboard.
- The page's figures, which fit a screen from 320 pixels wide, its saved stars, keys that are held down, and jumps that are interrupted. Its tests play a twin game beside it, and the two still agree after two minutes on the last river.

Nothing checks the scenery, or how the sounds sound.

**Where the brief was silent**

- A game that can't be won goes on while any floe bears her with the heaviest cub, even if that floe is out of reach, couldn't take a crack, or couldn't bear the fish too.
- The rocks don't hold her. A leap at them, or past them, is a swim.
- The thin tip of a large floe is water. It doesn't crack, and the mark is red there.
- Too small a piece sinks her, even where its floe has carried her landing over the shore.
- The advice mentions Take back from a swim until her next leap. After 15 seconds of the game's time without a leap it mentions Hurry, and after 25 it suggests starting over too. Those two lines replace the ones about a swim and the fish.
- She carries the fish in her mouth, or across her back if a cub is there. It's drawn larger than life on a small screen, and a floe's number moves aside for it.
- The crack passes just beside her paws, on the side away from the floe's middle.
- Her paws need a little room. A leap that only just misses a floe scrambles onto it, and a scrap or a tip that's too narrow for her paws counts as water.
- She allows for a floe's drift, and lands on the spot that was marked. If she leaps at water and ice drifts under her, she lands on that.
- On a bank there's no floe to turn her, so her gaze sweeps to and fro. She trots to a cub or to her den by herself, following the shore.
- Only the key, mouse or finger that began a jump can end it. Pausing or looking away calls it off.

## The code

Everything is in site/src.

| Files | What they hold |
|-|-|
| outline, fracture, floe, ice | Exact shapes, where they crack, and all the ice on a river |
| river, drift | The banks, the current and the jostling |
| family, fish, fox, game, moves, forecast | The rules of play |
| attempt | A game with the moments that it can go back to |
| level, records, coach, autopilot | The six rivers, the stars, the advice, and the player behind the title |
| session, keys, presses, sound | The page's state, its input and its sounds |
| app, title, scoreboard, dock, dialogs, button | The views |
| paint/ | All that's drawn on the canvas |

It uses Stet's look, icons, dialogs and shortcuts. It leaves out toasts, because the advice is one line that follows the game, and not a pile of notices that time out.

Outside the title a tap makes no click, so a button there has to be a `Button`, from button.stet. The title leaves touches to the browser, which reports no other finger while one that has slid on the title stays down.

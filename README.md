# The Wren Goes Higher

This is a puzzle game for the terminal. The birds have agreed that whoever flies highest will rule them, and you are the wren, who has only a few wingbeats. To win, you stow away on one bird after another, provoke a useful chase, and save your last flutter for the top of the eagle's climb.

There are five puzzles, called skies, and all are open from the start. Nothing is random, and the sky moves only when you do, one turn for each move. So you can take your time, and work out where each bird will go from what it wants.

## Starting
You need `stet`, and a terminal of at least 80 columns by 24 rows. In this folder, build the game and run it:

    stet build
    tmp/main

The game saves as you play, in `.wren-save` in your home folder. With no save it opens on a one-page guide, and with one it opens on the list of skies. Use `--save FILE` to keep the save somewhere else, or `--no-save` to read and write nothing.

## A first win
This command starts you afresh in the first sky, The Barnyard, even if you have a save:

    tmp/main --no-save

Press Enter to close the guide. You are the `(w)` on the ground. The top line shows your three wingbeats, `◆◆◆`, and the height of the crown, `♛ at 18`. Now type each row's keys. `d` flaps to the right, `w` flaps up, and `s` rests.

| Keys | What happens | Turn | The line under the sky |
|-|-|-|-|
| `d` | You hop onto the grain. | 1 | `Hidden on a perch.` |
| `sssss` | The pigeon comes to eat. | 6 | `Hidden on a perch.  [space] pigeon` |
| `s` | It lands, and you're on its back. | 7 | `Hidden on the pigeon.` |
| `sssssssss` | It carries you up to its loft. | 16 | `The pigeon will notice you in 2 turns.` |
| `d` | You hop onto the barn's roof. | 17 | `Hidden on a perch.  [a] pigeon` |
| `ssssss` | You wait for the eagle. | 23 | `Hidden on a perch.` |
| `w` | You flap up as it passes. | 24 | `In the open. Flap, or fall.  [w] eagle` |
| `w` | You meet it. | 25 | `Hidden on the eagle.` |
| `ssssssss` | It climbs as high as it can. | 33 | `Nobody flies higher than this. Flutter now! [w]` |
| `w` | You go one higher. | 34 | `The wren goes higher! Press n for the next sky.` |

A banner now says "THE WREN GOES HIGHER" and "Height 18, in 34 turns, 5 flaps". Press `n` for the next sky, or Esc and then `y` to quit.

## Playing
| Key | What it does |
|-|-|
| `q` `w` `e` `a` `d` `z` `x` `c` | Flap one cell, in the key's direction from `s`, for one wingbeat. The arrows and the number pad work too |
| Space or `s` | Rest, or fall if you're in the open air |
| `t` | Taunt, so that hawks can see you for a turn |
| Tab | Watch a bird: what it sees, and its next nine turns |
| `u` | Undo a turn, a retry or a takeover |
| `r` | Retry the sky |
| `n`, `p` | Go to the next or the previous sky |
| `v` | Watch one way to win this sky |
| `b` | Watch your own best in this sky |
| Enter | While `v` or `b` plays, take over on the turn that's shown |
| `m` | Open the list of skies. Up and Down, or `w` and `x`, choose one, Enter goes to it, and Esc or `m` goes back |
| `?` | Read the guide |
| Esc | Quit. If anything is unsaved it asks first, and `y` quits. Ctrl-C never asks |

### The birds
Pigeons head for grain, crows chase hawks, hawks dive at you and flee high from crows, and eagles seek rising air. The numbers in the sky show where each bird will be in that many turns, if you keep still.

To ride a bird, flap onto it, or be where it arrives. Its suspicion count, which is shown beside the sky, then grows on every turn. When that fills, the bird shakes you off, and it's too wary to carry you until the count is back at 0.

Resting on a perch or a bird brings back one wingbeat a turn, but not in the thin air from height 10 up. You're also hidden on a perch or a bird, unless you taunt. The only way to lose is to be caught by a diving hawk, in the open air or as you taunt from a perch.

### Advice
The line under the sky offers keys that reach a bird or lure a hawk. "[t] lures a hawk" is left out if the taunt would get you caught on that turn, or shake you off into the open air, though `t` still works. An offer looks only one turn ahead, and doesn't promise safety.

The game doesn't tell you when a flight can no longer be won. On a high ledge with no wingbeats, it says only that you need a bird, and one may or may not come.

### Undo and retries
A flight is one attempt at a sky. Each sky keeps its own flight and its own undo, so you come back to it as you left it.

`u` takes back a whole turn, birds and wingbeats alike, as often as you like. `r` gives up your flight and starts the sky again. On turn 0, `u` brings back the last flight that you gave up, even if it had ended, and undo goes on through that flight and earlier ones.

### Demonstrations
`v` and `b` play a demonstration, which is a winning flight that you watch. Enter hands you the wren on the turn that's on the screen, and the sky waits for you. On turn 0 and at the crown it only goes back to your own flight, as other keys do.

Once you've taken over, `u` goes back through the turns that were shown, and one more `u` brings back the flight that you had under way. The new flight is kept and saved like any other.

### Bests and par
A sky's best is your own win with the fewest turns, and then the fewest flaps. In a full tie the earlier one stays, and refused and undone moves don't count. A sky with a best has a crown, ♛, and a best at or under par earns a star, ★. The pars are 34, 32, 36, 50 and 51 turns. The par and your best are beside the sky, below the birds.

A best is a flight that you flew yourself. So a win that you took over from `v` sets no best, and earns no crown or star, unless you first undid all of the turns that were shown. One that you took over from `b` counts as usual.

## What's proved
The game is written in Stet, whose compiler proves the claims that the code makes. So the rules below hold for every turn of any sky, and not just for those that a test has tried. They say what each action does, such as a flap, an undo or a takeover. That keys and timers set off the right actions, and that the screen shows the result, are only tested. `stet prove --thorough` proves the claims, and `stet prove --list-claims` lists them.

**The wren** (src/game.stet)
- A flap costs exactly one wingbeat and takes her one cell in its direction. With none left it does nothing.
- If she doesn't flap, she stays on her perch or her bird, or drops one cell in the open air. Only a bird that's in her cell takes her any further.
- Wingbeats come back only by resting on a real perch or a bird below the thin air, one a turn, up to her limit.
- She's crowned exactly when she passes the sky's summit, which no bird ever does, and only by a flap of her own.
- She's caught exactly when a diving hawk reaches her while she's on no bird, and is in the open air or taunting.

**Suspicion** (src/game.stet)
- Until the flight ends, a bird's count grows by 1 on each turn that it carries her, or by 3 for a taunt, from the turn that she boards. Every other bird's drains by 1.
- A carrier keeps her until she leaves or its count fills, and drops her on that very turn. It's wary from then until its count is 0, and at no other time.

**The birds** (src/game.stet, src/sight.stet, src/needs.stet, src/flock.stet)
- If her move leaves her on a perch or a bird and she doesn't taunt, the birds fly just as they would with no wren. Her carrier never sees her.
- A bird sees nothing beyond its range or behind a cloud, except that it knows the height of any rising air that it sees. Nothing out of its sight changes where it chooses to go, though it steers round other birds even when it can't see them.
- A crow chases the nearest hawk that it sees. A hungry pigeon with no hawk near heads for the nearest grain that it sees. An eagle that's free heads for the nearest rising air that it sees and that goes higher, or else for home. Which it takes in a tie is only tested. Only a hawk dives, and only at where it saw her.
- A hawk's refuge from a crow is as high as it can fly, beside the nearest rising air that it sees, and never at the edge of the sky. That it makes for that refuge is only tested.
- Birds never share a cell, outfly their speeds, climb past their ceilings or move away from their targets.

**The forecast** (src/forecast.stet, src/picture.stet, src/app.stet)
- It plays the same turns as resting does. Each mark gives a turn on which a bird of that species is in that cell. Every bird's next 3 turns are marked, and the next 9 for her carrier and the watched bird. Where two marks fall on one cell, the earlier is kept.

**Your flights** (src/app.stet, src/controls.stet, src/event_loop.stet, src/pacing.stet)
- A retry keeps the flight that you give up. Undo takes back your last turn, or on turn 0 brings back the last flight that you gave up. Neither changes the sky that you're in, or any other sky's flights.
- Changing skies, using the list and watching a demonstration leave every flight and best as it was.
- Taking over gives you the game on the turn that the demonstration has reached, and its moves so far become your flight. It keeps the flight that you give up, and changes no other sky. Enter takes over only when the game has judged that this turn was on the screen. That it judges rightly is only tested.
- Outside a demonstration, the game is exactly the one that your flight's moves give from the start of the sky, however you came back to it. That it waits for you, and never moves by itself, is only tested.
- A demonstration never steps while the window's size is too small. While the game has the window down as too small, no key changes a flight or a best, and only Esc and the answer to its question do anything. Keys with Ctrl, Alt or Shift are left out, and noticing the size in time is only tested.
- While you have anything unsaved, the only key that quits is `y`, in answer to "Quit, and lose your flights and crowns?". The proof leaves out keys with Ctrl, Alt or Shift, and Ctrl-C always quits.

**Your bests** (src/app.stet, src/logbook.stet)
- A best's moves win its sky, and none of them is refused. Its turns, flaps and star are worked out from just those moves.
- A flight that you take over from `v` counts as assisted until you undo it to turn 0. The only flight that you can take over unassisted is your own best.
- Your flight becomes the best exactly when your own move wins it, it isn't assisted, and no best as good stands. Nothing else changes a best, and nothing worsens or removes one.

**The save** (src/app.stet, src/progress.stet, src/save_file.stet, src/main.stet)
- Whatever you've played, what the game saves is enough to give back every flight, undo and best, and the sky that you were in. Reading it from the disk is only tested.
- Converting an older save keeps all of each sky's flights and its best, and marks none as assisted. Reading its bytes is only tested, on two saves that the older game wrote.
- After any change, the game doesn't count as saved until a write of all of it has succeeded. How soon it writes is only tested.
- The save is only ever written by the library's `replace_if_unchanged`, which replaces a file whole, and only if it's still what the game expects. The game only ever expects no file, or one with the checksum of a version that it has noted as its own. After a write fails, both the old version and the new are among those. That the notes have just what this run last read or wrote is only tested.
- Nothing is written to the save until the game has taken a lock, and has either loaded the save or concluded that there's none. That it never mistakes a damaged or unreadable save for none, and that the lock keeps other copies out for the whole run, are only tested.

The rules of a turn never panic. That isn't proved of the rest of the game, such as reading a map or a save, the advice or drawing.

## What's only tested
`stet test --thorough --scripts` runs the tests. They try the following on chosen and generated cases, and nothing proves them.
- Each species has the right range, patience, ceiling and speeds, and the thin air begins at the right height. The claims take these numbers from the code. They also share its measure of how near a target is (`gap`), and of when a bird is free (`Aim.is_done`).
- A map is read into the right perches, clouds, grain, thermals and birds.
- Each species keeps the rest of its habits, such as when a hawk dives, hunts or flees, how long a bird stays, and that it gets where it's going. A hawk's escape is tried from every cell where a crow could reach it, in each sky.
- The screen shows the real marks, birds, counts, sight, perches and rising air, and the sky can be made out with few colors or none. The marks, birds and counts are read back from the screen on every turn of each sky's route, which is the flight that `v` shows, with the view scrolled and not, and under generated play.
- Each sky can be won from its start, and in its par, and an eagle reaches its summit. The first win above plays as it's shown.
- Each sky still gives the same flights, by a fingerprint of its route and of random moves off it.
- The keys, the advice and the handling of the terminal are right. Generated runs of moves, undo, retries, changes of sky, demonstrations and takeovers are compared with a model that keeps every game and every win.
- Enter gives the turn on the screen or goes back, when the terminal, the disk or the game stalls at various points of a step.
- A save that's cut short or changed in any one byte is refused, a second copy is kept out, and `--no-save` touches no file.
- A save that's changed during a run is left alone, and the game never refuses its own, under random changes and disk faults.
- The last write is finished, however you quit and however often.
- The save stays whole through a kill, a power cut or a failing disk, on a simulated machine.

## What's checked at run time
As each sky starts, its map has to fit, use only known marks, have a wren, and have nobody above its summit.

As a demonstration plays, none of its moves may be refused.

As a save is read, its checksum has to match, and each flight in it is flown again. No move may be refused, and each best has to win. That can't tell who flew a save that someone has forged.

## Fine print
### Stalls
If the terminal, the disk or the game stalls during a demonstration, and leaves the game unsure which turn you were looking at, Enter only goes back to your flight. A turn counts as on the screen once the terminal has taken it, give or take 40 ms. The game can't know of any delay beyond the terminal, so on a slow network Enter can still give you a later turn than you saw.

### Small windows
While the window is too small, the game stands still and goes on saving. Keys do nothing, then or later, except for Esc, the answer to its question, Ctrl-C, Ctrl-Z and Ctrl-L. Once the sky fits, a demonstration carries on from where it stood. The game can't know of a window that shrinks and grows again while it's paused or waiting for the disk.

### Saves
The save has each sky's flight with its undo and retries, each best, and the sky that you're in. Saves from earlier versions of the game still open.

A change is written a fifth of a second after you make it, and at once if you quit or suspend the game. However often you press Ctrl-C, the game finishes that last write, or prints why it couldn't. If a write fails you play on, and the top line says "Not saved" until one succeeds. Each change tries again, and so does Esc.

If something else changes the save while the game runs, as when you copy in a backup, the game leaves it alone, and neither loads nor merges it. That counts as a failed write, and on quitting the game prints that the save changed. Move the file away, or put it back as it was, and the next try succeeds. The game looks just before it replaces the file, so it can't see a replacement that's made in that instant, and writes over it. If the save is replaced or removed after the last write, and you play nothing more, quitting says nothing and writes nothing.

The game won't start if the save is unreadable, damaged or not a save, if another copy is using it, if it can't be locked, or if there's no folder for it. It says why, exits with status 1 and leaves the file alone. To start afresh, move the save away.

The lock is on an empty file beside the save, with `.lock` added to its name. That file stays, and keeps nobody out once the game has ended or been killed. Don't remove it while the game runs.

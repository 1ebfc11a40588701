# Notes

## Rules that must always hold
1. Every flap costs me one whole wingbeat, and with none left I can't fly. They come back only when I rest.
2. A bird that carries me notices me when its suspicion count fills, and never before.
3. A bird goes by what its species needs and what it can see. While I'm hidden, I change no bird's course.
4. The flights that I'm shown are the flights that happen, if I keep still.
5. I'm crowned only for flying higher than every bird, on my own wings.
6. Every sky can be won within its par.
7. The same moves from the start of a sky always give the same flight, and a save that opens today always will, with everything in it as it was. So the five maps and the birds' habits never change, and a changed map would be a new sky.
8. `r`, `n`, `p`, `v`, `b`, `m` and taking over never lose a flight, and with a save nor does quitting. Every flight, undo and best comes back exactly as I left it: the turn, my wingbeats, every bird and every count.
9. A best is a flight that I flew myself, whose moves win that sky in just the turns and flaps shown. Nothing that I do in the game worsens or removes it.
10. What I take over is exactly what was on the screen: the turn, my wingbeats, every bird and every count. No turn passes while the window is too small.
11. However I quit, short of a kill, what I've played has been written to the save, or I'm told why not.
12. The game never leaves half a save, and never changes a file that it refused. Nor does it write over a save that something else changed, unless that happens in the instant of its own write.

## Other rules
These are the ones that neither SPEC.md nor README.md gives.

### The wren
- A flap is taken before the birds move, so she can always reach a bird in the next cell.
- A fall is straight down, and does no harm.
- Like the other birds, she flies in front of the scenery.

### The birds
- A suspicion count is full at 12 for a pigeon or an eagle, 10 for a hawk and 9 for a crow.
- Eagles see 9 cells, hawks and pigeons 7, and crows 5. Only clouds block sight, and not from the very next cell. A pigeon in its loft can't be seen.
- Pigeons fly no higher than 7, crows 11 and hawks 17.
- A column of rising air reaches the ground, in front of the scenery. A bird looks for it at its own level, or at its top from above, so a cloud there hides the whole column.
- Of two columns that are equally near, an eagle takes the one with the lower top, and if their tops are level, the one on the left. It chooses again on every turn, unless it's on its way home or resting there.
- A crow chases a hawk for as long as it sees one, even out of its reach.
- A hawk never catches a pigeon. It flees once a crow is in the next cell, and hovers at its refuge for 4 turns.

### The screen
- A bird that's out of view is an arrow at the edge, unless a bird or the wren is in that cell.
- A hawk "dives at you" while it's making for the cell that she'll be in, unless she's on it. Otherwise it "looks for you".
- "No wingbeats, and no rest up here. You need a bird, or u to undo." gives way to the news that a hawk is about to strike, or that a bird has just shaken her off.
- Offers that don't fit beside the advice are shown in place of the sky's tip.
- With no best, `b` says "No win here yet.", even if the flight has ended. That, or the reason for a refused move, stays until another replaces it or she leaves that turn.
- "New best" stays on the banner until she leaves that turn, by undo, a retry, another sky or a demonstration. When she comes back to it, the banner gives the best that stands.
- For an assisted win, the banner says "A win with help sets no best.", and gives the best that stands or "No best yet". The list still calls that flight crowned.

### Flights and demonstrations
- A flight on turn 0 leaves nothing for undo to bring back, so `r` does nothing there, and a takeover doesn't keep it.
- No bird is watched after a change of sky. In the list, Enter on the sky that she's in does just what Esc does.
- A key that's pressed with Alt does nothing, except to dismiss the question about quitting.
- Some other keys don't leave a demonstration either: any with Ctrl, any with Shift that types no character, such as Shift-Tab or Shift-Up, and any that the game can't make out, such as the number pad's 5 with Num Lock off. Nor does a paste. Ctrl-C still quits, and Ctrl-Z suspends.
- A demonstration waits while the terminal takes no output, though by then it may be one turn ahead of the screen.
- Once the sky fits a window that was too small, keys count from the moment that it's drawn, and a demonstration shows its turn for a whole beat.

### Quitting
- In the guide, the list or a demonstration, Esc only closes that, even unseen in a window that's too small.
- With a save, Esc asks just when its own write fails, even if only the choice of sky is unsaved. With `--no-save`, it asks once any turn has been played, in any sky. A turn that was undone or taken over counts, and a refused move or a demonstration that was only watched doesn't.
- Any key but `y` only dismisses the question.
- The question shows in a window of any size. In one that's too small for the sky it's wrapped, and it's cut short only if there are fewer cells than it has characters.
- A last write that fails doesn't change the exit status.
- Like Ctrl-C, `Ctrl-\`, SIGTERM and SIGHUP do nothing during the last write, however long it takes. But a signal that comes before it turns into a kill if the game can't leave the screen within 5 seconds, or if `kill -INT` follows before it has.

### The save
- A change is a turn, an undo, a retry, a takeover or a change of sky. There's no save until the first one.
- A save has changed if its bytes aren't those that this run last read or wrote, whatever its dates are. So an earlier save of this very run counts as changed, as does a folder or a pipe in its place. What a failed write of the game's left there doesn't.
- A write keeps the save's mode, and goes through a symbolic link, which stays a link.
- Giving both `--save` and `--no-save` exits with status 2, as any wrong option does.

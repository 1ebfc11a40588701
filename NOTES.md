# Notes

## Rules that must always hold
1. Every flap costs me one whole wingbeat, and with none left I can't fly.
2. My wingbeats come back only when I rest.
3. A bird that carries me notices me when its suspicion count fills, and never before.
4. A bird goes by what its species needs and what it can see. While I'm hidden, I change no bird's course.
5. The flights that I'm shown are the flights that happen, if I keep still.
6. I'm crowned only for flying higher than every bird, on my own wings.
7. Every sky can be won.
8. `r`, `n`, `p`, `v`, `b`, `m` and taking over never lose a flight. I can get back to it, and with a save I can do so after I quit.
9. A flight that comes back is exactly as I left it: the turn, my wingbeats, every bird and every count.
10. The same moves from the start of a sky always give the same flight.
11. When I start again, every saved flight, undo and best is exactly as I left it. The game never leaves half a save, and never changes a file that it refused.
12. A best is a flight that I flew myself, whose moves win that sky in just the turns and flaps shown. Nothing that I do in the game worsens or removes it.
13. Every par can be reached.
14. What I take over is exactly what was on the screen: the turn, my wingbeats, every bird and every count.
15. A save that opens today still opens, with everything in it as it was. So the five skies' maps and the birds' habits stay as they are, and a changed map would be a new sky.
16. However I quit, short of a kill, what I've played has been written to the save, or I'm told why not.
17. The game never writes over a save that something else changed, unless that happens in the instant of its own write.
18. Enter never hands me a turn that wasn't on the screen, and no turn passes while the window is too small.

## Other rules
- The sky moves one turn for each move of the player's, and never by itself.
- There's no rest from height 10 up.
- A flap is taken before the birds move, so she can always reach a bird in the next cell. A bird that ends its turn in her cell picks her up, even from a perch.
- Whether she's hidden goes by where her move ends, so no bird sees a flap or a fall that ends on a perch or a bird.
- A fall is one cell a turn, straight down. It costs nothing, isn't rest, and does no harm.
- A carrier's count grows by 1 a turn, or by 3 for a taunt, starting on the turn that she boards, and any other bird's drains by 1. It's full at 12 for a pigeon or an eagle, 10 for a hawk and 9 for a crow.
- A bird that has noticed her is wary, and won't carry her until its count is back at 0. A carrier never sees her taunt.
- A diving hawk catches her if it reaches her in the open air, or on a perch as she taunts. That's the only way to lose.
- On a perch in the thin air with no wingbeats, she's told "No wingbeats, and no rest up here. You need a bird, or u to undo.", unless a hawk is about to strike or a bird has just shaken her off.
- Eagles see 9 cells, hawks and pigeons 7, and crows 5. Only clouds block sight, and not from the very next cell. A pigeon in its loft can't be seen.
- A column of rising air reaches the ground, in front of the scenery. A bird looks for it at its own level, or at its top from above, so a cloud there hides the whole column. A bird that sees it knows how high it goes, even if the top is out of sight.
- An eagle takes the nearest rising air that it sees and that goes higher than it is. Of two that are equally near it takes the one with the lower top, and if their tops are level, the one on the left. It chooses again on every turn, unless it's on its way home or resting there.
- A crow chases a hawk for as long as it sees one, even out of its reach.
- Pigeons fly no higher than 7, crows 11 and hawks 17. Birds never share a cell, so a bird steers round others even if it can't see them. Everything flies in front of the scenery.
- A hawk never catches a pigeon. It flees once a crow is in the next cell, and hovers for 4 turns beside the nearest rising air that it saw. It never makes for the sky's first or last column.
- A bird that's out of view is an arrow at the edge, unless a bird or the wren is in that cell.
- A hawk "dives at you" while it's making for the cell that she'll be in, unless she's on it. Otherwise it "looks for you".
- Offers that don't fit beside the advice are shown in place of the sky's tip.
- A key that's pressed with Alt does nothing, except to dismiss the question about quitting.
- Some keys don't leave a demonstration: any with Ctrl or Alt, any with Shift that types no character, such as Shift-Tab or Shift-Up, and any that the game can't make out, such as the number pad's 5 with Num Lock off. Nor does a paste. Ctrl-C still quits, and Ctrl-Z suspends.
- Undo takes back the whole turn, birds and wingbeats alike, as often as the player likes. It never changes the sky that she's in, and never takes back a best.
- A retry is one step of undo. Once every turn since `r` is undone, one more `u` brings back the flight that was given up, even if it had ended, and undo goes on through that flight and earlier retries. `r` on turn 0 does nothing.
- Taking over gives up the flight that was under way, as a retry does. Once the turns that were shown are undone, one more `u` brings it back. A flight on turn 0 leaves nothing to bring back.
- A demonstration waits while the terminal takes no output, though by then it may be one turn ahead of the screen.
- A flight that's taken over from `v` is assisted until it's undone to turn 0, even after a retry that's undone, a change of sky or a restart. If it wins, the banner says "A win with help sets no best.", and gives the best that stands or "No best yet". The list says that the flight is crowned, but gives the sky no crown for it.
- Each sky keeps its own flight, with its undo, and `n`, `p` and the list go to that sky as it was left, but with no bird watched. Watching `v` or `b` changes none of this. In the list, Enter on the sky that she's in does just what Esc does.
- "New best" stays on the banner until she leaves that turn, by undo, a retry, another sky or a demonstration. When she comes back to it, the banner gives the best that stands.
- "No win here yet." stays for as long as the reason for a refused move would, and shows even if the flight has ended.
- Esc's question is "Quit, and lose your flights and crowns? [y] quits". `y` quits, and any other key only dismisses it. Ctrl-C never asks. In the guide or a demonstration, Esc only closes that.
- With a save, Esc asks just when its own write fails, even if only the choice of sky is unsaved. With `--no-save`, it asks once any turn has been played, in any sky. A turn that was undone or taken over counts, and a refused move or a demonstration that was only watched doesn't.
- The question shows in a window of any size. In one that's too small for the sky it's wrapped, and it's cut short only if there are fewer cells than it has characters.
- In a window that's too small, Esc still closes the guide, the list or a demonstration, unseen. Once the sky fits again, keys count from the moment that it's drawn, and a demonstration shows its turn for a whole beat.
- Every sky is open from the start. Watching a demonstration doesn't count as a win.
- A change is a turn, an undo, a retry, a takeover or a change of sky. There's no save until the first one, so until then each run opens on the guide.
- Ctrl-Z saves before it suspends. However the game ends, short of a kill, it tries once more to write what's unsaved. If that fails it prints why, and its exit status is the same.
- Ctrl-C, `Ctrl-\`, SIGTERM and SIGHUP do nothing during that last write, however long it takes. But a signal that comes before it turns into a kill if the game can't leave the screen within 5 seconds, or if `kill -INT` follows before it has.
- A save has changed if its bytes aren't those that this run last read or wrote, whatever its dates are. So an earlier save of this very run counts as changed, as does a folder or a pipe in its place. What a failed write of the game's left there doesn't.
- The game makes no folders. It also won't start if it can't lock the save, as when the lock's file can't be made in a read-only folder.
- A save is damaged if it has a move that the rules refuse, or a best that doesn't win.
- Giving both `--save` and `--no-save` exits with status 2, as any wrong option does.

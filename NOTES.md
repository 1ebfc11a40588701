# Notes

## Open questions
- SPEC.md doesn't say whether time runs by itself. Here the sky moves one turn for each key, so that there's time to predict it.
- SPEC.md doesn't say why the last flutter has to be saved, if she can rest on the eagle. Here the high air is too thin to rest in.
- Is rule 4 meant strictly? A bird knows how high a thermal goes even if its top is out of sight, and steers round birds that it can't see. It also misses a thermal if a cloud hides the part that's level with it, though Tab lights up the rest. Going strictly by the lit cells would change the flights, and so perhaps the routes.
- Should `r`, `n` and `p` be undoable, and should Esc ask first? Here each throws the flight away at once, and `r` lies between two keys of play.
- Should a crow give up on a hawk that it can't reach? In Hawk Gorge and The Crowning it can go on chasing one that's at home above its ceiling.

## Rules that must always hold
1. Every flap costs me one whole wingbeat, and with none left I can't fly.
2. My wingbeats come back only when I rest.
3. A bird that carries me notices me when its suspicion count fills, and never before.
4. A bird goes by what its species needs and what it can see. While I'm hidden, I change no bird's course.
5. The flights that I'm shown are the flights that happen, if I keep still.
6. I'm crowned only for flying higher than every bird, on my own wings.
7. Every sky can be won.

## Other rules
- A flap is taken before the birds move, so she can always reach a bird in the next cell. A bird that ends its turn in her cell picks her up, even from a perch.
- Whether she's hidden goes by where her move ends, so no bird sees a flap or a fall that ends on a perch or a bird.
- A fall is one cell a turn, straight down. It costs nothing, isn't rest, and does no harm.
- A carrier's count grows by 1 a turn, or by 3 for a taunt, starting on the turn that she boards, and any other bird's drains by 1. It's full at 12 for a pigeon or an eagle, 10 for a hawk and 9 for a crow.
- A bird that has noticed her is wary, and won't carry her until its count is back at 0. A carrier never sees her taunt.
- A diving hawk catches her if it reaches her in the open air, or on a perch as she taunts. That's the only way to lose.
- On a perch in the thin air with no wingbeats, she's told "No wingbeats, and no rest up here. You need a bird, or u to undo.", unless a hawk is about to strike or a bird has just shaken her off.
- Eagles see 9 cells, hawks and pigeons 7, and crows 5. Only clouds block sight, and not from the very next cell. A pigeon in its loft can't be seen.
- A column of rising air reaches the ground, in front of the scenery. A bird sees it level with itself, or at its top from above, and can then tell how high it goes.
- Pigeons fly no higher than 7, crows 11 and hawks 17. Birds never share a cell, so they steer round each other even unseen. Everything flies in front of the scenery.
- A hawk never catches a pigeon. It flees once a crow is in the next cell, and hovers for 4 turns beside the nearest rising air that it saw. It never makes for the sky's first or last column.
- A bird that's out of view is an arrow at the edge, unless a bird or the wren is in that cell.
- A hawk "dives at you" while it's making for the cell that she'll be in, unless she's on it. Otherwise it "looks for you".
- Offers that don't fit beside the advice are shown in place of the sky's tip.
- A key that's pressed with Alt does nothing.
- Undo takes back the whole turn, birds and wingbeats alike, as often as the player likes.
- Every sky is open from the start. Nothing is saved, and watching a demonstration doesn't count as a win.

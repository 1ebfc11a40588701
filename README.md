# The Wren Goes Higher

Whoever flies highest will rule the birds, and the wren has only a few wingbeats. Stow away on one bird after another, provoke a useful chase, and save your last flutter for the top of the eagle's climb. There are five skies. Each key is one turn, and nothing is random.

    stet build      # writes tmp/main
    tmp/main        # needs a terminal of at least 80 by 24

| Key | What it does |
|-|-|
| `q` `w` `e` `a` `d` `z` `x` `c` | Flap one cell, in the key's direction from `s`, for one wingbeat. The arrows and the number pad work too |
| Space or `s` | Rest, or fall if you're in the open air |
| `t` | Taunt, so that hawks can see you for a turn |
| Tab | Watch a bird: what it sees, and its next nine turns |
| `u`, `r` | Undo a turn, or retry the sky |
| `n`, `p` | Go to the next or the previous sky |
| `v` | Watch one way to win this sky |
| `?`, Esc | Read the guide, or quit |

Pigeons head for grain, crows chase hawks, hawks dive at you and flee high from crows, and eagles seek rising air. The numbers in the sky show where each bird will be in that many turns, if you keep still. Flap onto a bird, or be where it arrives, and you ride it until its suspicion count fills. Rest brings wingbeats back, but only below height 10.

## What's proved
These hold for every turn of any sky. The claims are in src/game.stet and src/sight.stet.
- A flap costs exactly one wingbeat, and with none left it does nothing. Unless she pays or a bird takes her, the wren can only drop.
- Wingbeats come back only by resting on a perch or a bird below the thin air, one a turn, up to her limit.
- A carrier keeps her until she leaves or its count fills, and drops her on that very turn. No bird turns wary before its count is full.
- While she rests in hiding, the birds fly just as they would with no wren, and none catches her.
- A bird sees nothing beyond its range.
- She's crowned exactly when she passes the sky's summit, which no bird ever does, and only by a flap of her own.

## What's only tested
- What each species does about what it sees, that clouds block sight, and when a hawk catches her.
- That the forecast comes true, and that the screen shows the real counts.
- That each sky can be won from its start, and that an eagle reaches its summit.
- The keys, undo, the advice and the handling of the terminal.

The maps are checked at run time, as each sky starts.

# Reviews

## 2027-01-07, at 5275596
Two bugs, both against "What I take over is exactly what was on the screen" (NOTES.md, rule 14). Each needs a stall, and `u` recovers from both. A third is minor. I found no panic, and no lost flight or best beyond the gaps listed below.

### Bugs
1. **If the terminal stops taking output, Enter takes over a turn that was never shown.**
   - Input: The Barnyard, `v`. On turn 3, stop the terminal's output, as flow control does (`tcflow(fd, TCOOFF)` on the game's terminal). Wait 3 s, press Enter, and let the output go on.
   - Right: turn 3, on a perch, which is what the screen showed all along (rule 14).
   - It did: turn 11, on the pigeon, in three runs of three. A stop of 1 s gave turn 6, and one of 0.45 s gave turn 4.
2. **If the game is held up in the 10 ms before a demonstration's step, Enter takes over the next turn.** A stall at any other time that I tried was handled rightly.
   - Input: The Barnyard, `v`. Send SIGSTOP 395 ms after turn 3 appears, press Enter, and send SIGCONT.
   - Right: turn 3, which was on the screen (rule 14). It did: turn 4, in all seven runs from 389 to 398 ms.
   - A slow disk does it too. Make each sync take half a second (`strace -f -o /dev/null -e inject=fsync,fdatasync:delay_enter=500000 tmp/main --save FILE`). In The Barnyard press `v`, type `xaaav` at once 194 ms after turn 1 appears, and press Enter 0.8 s later.
   - Right: the screen shows the demonstration's turn 0, so Enter only goes back, to my flight on turn 3. It did: gave up my flight, and took over on turn 1.
3. **Some keys don't go back from a demonstration** (minor).
   - Input: The Barnyard, `dsssss`, `v`, and on turn 1 Shift-Tab, Shift-Up, Ctrl-A, or the number pad's 5 with Num Lock off.
   - Right: my flight, on turn 6. The ticket and the screen say that any other key goes back, and NOTES.md excepts only keys with Alt.
   - It did: stayed in the demonstration.

### Gaps, for the owner to decide
- **Keys work unseen in a window that's too small.** Shrink it on turn 3 of `v`, and press Enter 2 s later: I was given turn 8, while the screen said only "Enlarge the window." `sss` then played three turns. Should the game wait until the sky fits?
- **A save that's replaced while the game runs is overwritten with no warning.** I copied in a save with a crown, as a backup or a sync tool might, and one move later that crown was gone. A file that held `hello` was overwritten too. If the save is removed, Esc quits at once and writes nothing.
- **Removing the `.lock` file lets a second copy in,** as README.md warns. A crown that the second copy won was lost at the first copy's next move.
- **A win after taking over from `v` earns nothing,** as NOTES.md asks. The guide says so, but the line that offers the takeover doesn't, and one shown turn is enough.
- **The previous build calls a new save "damaged",** and its README.md says to move such a save away. It does leave the file alone.

### What I tried
I ran the built program on a pseudo-terminal, and read its screen back.
- Taking over from `v`, and from `b` on the last turn that allows it in all five skies, with undo back to the earlier flight, restarts, and Ctrl-Z and `fg`.
- Twelve saves of random play that the previous build wrote. After the new build had rewritten each, both builds showed the same screens through undo in all five skies. A save with 8,000 retries and 20,000 turns opened too.
- Saves that were empty, cut short or doubled, pipes, devices, odd and long names, odd values of HOME, symbolic links, a second copy, and a folder that went away.
- Esc, Ctrl-C, four signals and a closed terminal, each just after a move. None lost it.
- Flights of 10,000 turns, where an undo takes under 6 ms, and 24,000 random keys in windows of several sizes.
- Not tried: a save or a folder that I may not write, since I ran as root. I read the birds' rules, but didn't search their states.

### What's called proved
In a copy, I made these five slips together, and `stet prove` still passed. I didn't run the tests on it. README.md now says that these parts aren't proved.
- A damaged save is taken for a missing one, and so would be overwritten.
- The lock is let go as soon as it's taken.
- Ctrl-Q quits without asking.
- The animation's timer plays a turn.
- A fleeing hawk makes for the edge of the sky, and not for its refuge.

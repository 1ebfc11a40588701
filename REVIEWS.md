# Reviews

## 2027-01-07, at 5275596
Two bugs, both against "What I take over is exactly what was on the screen" (NOTES.md, rule 14). Each needs a stall, and `u` recovers from both. A third is minor. I found no panic, and no lost flight or best beyond the gaps listed below.

### Bugs
1. **If the terminal stops taking output, Enter takes over a turn that was never shown.**
   - Input: The Barnyard, `v`. On turn 3, stop the terminal's output, as flow control does (`tcflow(fd, TCOOFF)` on the game's terminal). Wait 3 s, press Enter, and let the output go on.
   - Right: turn 3, on a perch, which is what the screen showed all along (rule 14).
   - It did: turn 11, on the pigeon, in three runs of three. A stop of 1 s gave turn 6, and one of 0.45 s gave turn 4.
2. **If the game is held up in the 10 ms before a demonstration's step, Enter takes over the next turn.** A stall at any other time that I tried was handled rightly.
   - Input: The Barnyard, `v`. Send SIGSTOP 395 ms after turn 3 appears, press Enter, and send SIGCONT.
   - Right: turn 3, which was on the screen (rule 14). It did: turn 4, in all seven runs from 389 to 398 ms.
   - A slow disk does it too. Make each sync take half a second (`strace -f -o /dev/null -e inject=fsync,fdatasync:delay_enter=500000 tmp/main --save FILE`). In The Barnyard press `v`, type `xaaav` at once 194 ms after turn 1 appears, and press Enter 0.8 s later.
   - Right: the screen shows the demonstration's turn 0, so Enter only goes back, to my flight on turn 3. It did: gave up my flight, and took over on turn 1.
3. **Some keys don't go back from a demonstration** (minor).
   - Input: The Barnyard, `dsssss`, `v`, and on turn 1 Shift-Tab, Shift-Up, Ctrl-A, or the number pad's 5 with Num Lock off.
   - Right: my flight, on turn 6. The ticket and the screen say that any other key goes back, and NOTES.md excepts only keys with Alt.
   - It did: stayed in the demonstration.

### Gaps, for the owner to decide
- **Keys work unseen in a window that's too small.** Shrink it on turn 3 of `v`, and press Enter 2 s later: I was given turn 8, while the screen said only "Enlarge the window." `sss` then played three turns. Should the game wait until the sky fits?
- **A save that's replaced while the game runs is overwritten with no warning.** I copied in a save with a crown, as a backup or a sync tool might, and one move later that crown was gone. A file that held `hello` was overwritten too. If the save is removed, Esc quits at once and writes nothing.
- **Removing the `.lock` file lets a second copy in,** as README.md warns. A crown that the second copy won was lost at the first copy's next move.
- **A win after taking over from `v` earns nothing,** as NOTES.md asks. The guide says so, but the line that offers the takeover doesn't, and one shown turn is enough.
- **The previous build calls a new save "damaged",** and its README.md says to move such a save away. It does leave the file alone.

### What I tried
I ran the built program on a pseudo-terminal, and read its screen back.
- Taking over from `v`, and from `b` on the last turn that allows it in all five skies, with undo back to the earlier flight, restarts, and Ctrl-Z and `fg`.
- Twelve saves of random play that the previous build wrote. After the new build had rewritten each, both builds showed the same screens through undo in all five skies. A save with 8,000 retries and 20,000 turns opened too.
- Saves that were empty, cut short or doubled, pipes, devices, odd and long names, odd values of HOME, symbolic links, a second copy, and a folder that went away.
- Esc, Ctrl-C, four signals and a closed terminal, each just after a move. None lost it.
- Flights of 10,000 turns, where an undo takes under 6 ms, and 24,000 random keys in windows of several sizes.
- Not tried: a save or a folder that I may not write, since I ran as root. I read the birds' rules, but didn't search their states.

### What's called proved
In a copy, I made these five slips together, and `stet prove` still passed. I didn't run the tests on it. README.md now says that these parts aren't proved.
- A damaged save is taken for a missing one, and so would be overwritten.
- The lock is let go as soon as it's taken.
- Ctrl-Q quits without asking.
- The animation's timer plays a turn.
- A fleeing hawk makes for the edge of the sky, and not for its refuge.

## 2027-01-07, second review, at ef2d62d
I looked where the first review didn't: the birds' states, the advice, a disk that refuses, and quitting twice. I found one new bug, which loses a crown but in practice needs a slow disk. The code hasn't changed since the first review, and I didn't try its bugs again.

### Bugs
1. **A second Ctrl-C, while the game is quitting, loses all that's unsaved, with no message.**
   - Input: make each sync take 0.2 s (`strace -D -I never -f -o /dev/null -e inject=fsync,fdatasync:delay_enter=200000 tmp/main --save FILE`). Open a save that has The Barnyard after `dsssssssssssssssdsssssswwssssssss`. Press Enter and `w`, which wins. Press Ctrl-C 0.1 s later, and again 0.1 s after that.
   - Right: the next run has the crown, the star and a best of 34 turns, as it does after one Ctrl-C. NOTES.md says that "however the game ends, short of a kill", it writes what's unsaved or prints why it couldn't. The ticket for saves (a8a66eb) says "Quitting by Esc or Ctrl-C loses nothing."
   - It did: printed nothing, and the next run had turn 33, with no crown and no best, in five runs of five.
   - The keys needn't be quick. With syncs of 0.5 s, I lost the win with half a second between each of the last `s`, `w`, Ctrl-C and Ctrl-C. Without strace, on this machine's fast disk, I lost it with the two Ctrl-Cs 1 ms apart, but not 3 ms apart.
   - After "Not saved", it can lose a whole flight. With syncs of 0.2 s, I moved the save's folder away on turn 1, won, and put the folder back. One Ctrl-C saved the win, and two left the save on turn 1.

### Gaps, for the owner to decide
- **"[t] lures a hawk" is offered even where it's sure to lose.** In Hawk Gorge, `wasssqqqssttteztsttscq` gives the offer. `t` fills her carrier's count, and drops her with no wingbeats. Her only move then is to fall, and she's caught. `sss` in place of `t` puts her safely on the crow. Should the offer be left out, or warn, when the taunt would shake her off?
- **A hawk that's about to catch her can be listed as "looks for you".** See The Rookery after `wwwdswsssssseewsesssssssssw`, where she'll fall onto the hawk. NOTES.md's wording allows it, and the line under the sky does say "A hawk is about to strike!"
- **The crow can stay under a perched hawk for good.** In Hawk Gorge, after `wwasssssqqqssea` and 100 rests, it hangs at height 11 below the left hawk, and the other hawk keeps turning the pigeon back from its grain. That follows from NOTES.md's rules, but waiting never ends it, and nothing says so. In my model, a further `qqtdssqq` frees the crow.

### What I tried
I ran the built program on a pseudo-terminal, and read its screen back.
- I copied the rules into a model, and searched all of The Barnyard's 1.4 million states, and the first 60 million or more of each other sky's. The model agreed with the program's screen at the end of all 1,050 flights that I compared.
  - From each state, if the birds are left alone, an eagle goes on reaching the summit, and no hawk or pigeon stays pinned away from its home.
  - Par is the shortest win in four skies. Hawk Gorge's search got only to turn 33, short of any win.
- Opens, reads, locks, syncs and renames that fail, by strace's injected errors, and a limit on the file's size. The game refused to start or said "Not saved", and the save stayed whole. I ran as root too, so real permissions are still untried.
- Closing a tmux session around bash and the game just after a win, and SIGTERM or SIGHUP twice during a slow write. None lost the win. A kill with a key held down lost only the last 0.2 s.
- Paths with `.`, `..` and a slash at the end, Caps Lock, pastes, other terminals' key codes, and bytes that aren't UTF-8. It also ran with no TERM, with NO_COLOR, and in windows from 1 by 1 to 1000 by 300. Nothing panicked.

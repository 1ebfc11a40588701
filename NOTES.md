# Notes

## Open questions
- SPEC.md doesn't say whether time runs by itself. Here the sky moves one turn for each key, so that there's time to predict it.
- SPEC.md doesn't say why the last flutter has to be saved, if she can rest on the eagle. Here the high air is too thin to rest in.

## Rules that must always hold
1. Every flap costs me one whole wingbeat, and with none left I can't fly.
2. My wingbeats come back only when I rest.
3. A bird that carries me notices me when its suspicion count fills, and never before.
4. A bird goes by what its species needs and what it can see. While I'm hidden, I change no bird's course.
5. The flights that I'm shown are the flights that happen, if I keep still.
6. I'm crowned only for flying higher than every bird, on my own wings.
7. Every sky can be won.

# Notes

## Open questions
- **Who steers on the daylight drive?** The spec has the player drive and tap notes at once. Here the player sets the pace, and can stop or reverse, while the car keeps to the road by itself.
- **Does the player note a bend's direction and place?** The spec only has them tap a severity, so both are filled in as the note is written. A note can still be too fast, too slow, missing, or about something that isn't there.
- **Should notes and ghosts outlast the program?** The spec doesn't say so, and nothing is saved.

## Rules that must always hold
1. My notes are called in road order, each one once, exactly as I recorded them, even when they're wrong.
2. The faster I go, the earlier a call comes, and it always leaves me room to brake.
3. Close bends are called together.
4. The road is the same on every attempt, and the ghost drives just as I did on my best one.
5. I'm never told that a good note put me off the road, or that I drove badly when I did what a bad note said.
6. Writing or erasing one note changes no other.
7. With true notes, every road can be driven cleanly.

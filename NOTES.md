# Notes

## Rules that must always hold
1. My notes are called in road order, each one once, exactly as I recorded them, even when they're wrong. Close bends are called together.
2. With any timing, the faster I go, the earlier a call comes, and it always leaves me room to brake, which is to go on for 1.5 s and then stop.
3. With the usual timing, a call at v km/h comes 10 + v + v²/600 meters ahead, rounded down. In the six gears, that's 58, 82, 107, 133, 161 and 197 m.
4. A timing changes only when I hear a note. Choosing one changes no note, ghost or save.
5. The road is the same on every attempt, and with true notes it can be driven cleanly.
6. The ghost drives just as I did on my best attempt. Until I forget a road, its best time never gets slower.
7. I'm never told that a good note put me off the road, or that I drove badly when I did what a bad note said.
8. Writing or erasing one note changes no other.
9. A prompt always names the feature that its key would note.
10. The car never moves, no note changes and no road is forgotten while the terminal is too small.
11. On any terminal that the game plays on, every call that's ahead is on a card that I can see, and the results have both columns.
12. A road comes back with exactly the notes and the ghost that I left, and nothing that I do on one road changes another's.
13. Being killed, or a failing disk, leaves a road's save as it was before a change or after it, and never in between.
14. Until I forget a road, the game never destroys a save that it didn't load or write, such as one that's damaged or can't be read.
15. If quitting exits with 0, every road that had notes or a ghost has a save.

## Other rules

### The road and the daylight drive
- A road has ten bends, with at least one of each severity, two crests and two patches of gravel. Gravel covers a bend of severity 2 to 5, and the 10 m before it.
- The prompt for a crest or gravel stays the same once it's noted. A stray bend takes the side of the real one whose start is nearest, even if another ends nearer.
- The view from above, by daylight and in the results, marks where each crest and each patch of gravel starts, noted or not, and names it if there's room. Below 24 rows it zooms out, to show as much of the road as it does on 24.

### The race
- A note of any kind joins the call before it if it's within 135 m of that call's last note. Calls go by whole meters, so with the late timing it can take 2 km/h more to make one earlier.
- In the six gears, late calls come 39, 55, 72, 92, 120 and 160 m ahead, and early ones 77, 109, 142, 177, 214 and 262 m. `t` steps from usual to late, to early and back.
- Calls that don't fit in the row of large cards get small ones underneath, after a clear row and the word "then", and move up as earlier ones are passed. After three rows (12 cards at 80 columns), notes that say the same thing share one, which has the nearest one's distance and a +.
- Messages such as "GO!" and "Not saved" cover no card. The menu may cover small cards, and never covers a large one.
- The verge slows the car to 36 km/h. The ditch stops it for 2 s, and then it's back on the center line. A crest taken above 107 km/h ends in a spin, which is always listed at the crest.
- An abandoned race leaves no ghost, and a tie keeps the old one. A best run's own gap and results are still against the old ghost. The ghost can't be hit, and is lost in the fog like anything else.
- The race clock counts the game's ticks, so it stops in the menu, and while the program is stalled or suspended.

### The results
- Every bad note is listed, even if it caused no mishap. The results say whether a bend is tighter or easier than its note, but not by how much, and a correction is only judged by the next race.
- A slide is blamed on the bend where it began, even if it ends in the next, and lasts until the car grips and stops moving sideways, either on the road or at 36 km/h on the verge. Staying on the verge isn't a new mishap, but a later crash from there is. Each bend, crest or false bend lists only its worst mishap, and a skid that stays on the road isn't one.
- A missing note is blamed only for what a warning could have prevented: a spin after a crest, or going off at a bend, at any speed. Steering off the side of a crest, or out of a bend that the car was taking, is a driving mistake.
- A mishap counts against both the notes and the driving if the note was too fast and the car was faster still, or the driver missed the turn. A turn is missed if the mishap comes over 0.3 s into the bend, and the wheel has never been turned its way. So a very late turn with a note that's too fast is only the notes' fault, if it comes before the mishap that's listed.
- A bad note is also blamed for a later mishap, in two cases. Outside them, a loose turn or leaving a straight is a driving mistake, even if a bad note had left the car off center.
  - The mishap starts within 2 s of the note's bend, or of the end of a slide that began there. Either that left the car within 1.5 m of the verge and the speed was safe, or the car skidded there and was then too fast in spite of being in the right gear.
  - The note is of a bend that isn't there, and the car was turned its way, from 15 m before it to 30 m after. That took the car off the road, or left it at the edge for a mishap within 3 s.
- After a terminal has been too small, the results are scrolled only as far as the selected line needs.

### The menu and the list of roads
- The menu shows the timing of the next race, and not that of the one under way.
- Going to a road from the list, even the one that I'm on, ends any drive, race or results. Nothing moves while the list is open, and it never says whether a note is right.
- In the list, a number that I've typed stays until I take it back, and `x` is still about the selected road. The key that declines to forget does nothing else, unless it's Ctrl-C.

### Saves
- Going to another road counts as a change, and the road that I'm on as something to save. So quitting with a folder that never worked exits with 1, even if I wrote no note. If the record of my last road can't be read, the game opens on a random one.
- Saves are loaded whenever the folder is opened: at the start, or at the next change or on quitting if it has only now become usable, or has been swapped. An exact copy of a save is the same save, and one with just my notes and ghost counts as mine. Any other save for a road that I've already noted or raced counts as changed outside the game.
- A save that's copied in is noticed when its road next changes, and is then looked at again at each change on any road, and on quitting. Once it has gone, or is again what the game last loaded or wrote, the road is saved as usual.
- A road whose save is damaged, or was changed outside the game, says "Not saved" only while I'm on it, and makes quitting exit with 1 only if I've left a note or a ghost on it. Quitting reads every save, so it finds one that has been damaged since, even if I haven't changed its road. A healthy one that was put in its place only counts if I have.
- Forgetting a road removes whatever save it has when the game gets to it, and none that comes after that. It doesn't remove a save in a folder that the game has never read.
- Ctrl-C saves and exits with 1 if anything is left, as quitting does. A signal gives saving its 30 s even if quitting is already waiting for the disk, and a second one changes nothing. If a rename hangs after a signal, the game ends at 33 s without saying "Not saved".

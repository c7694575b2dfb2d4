# Notes

## Open questions
- **Should forgetting a road remove a save that the game has never been able to read?** A road that I've forgotten stays gone. But if the folder has been unusable since the start, I've only seen this game's notes, and the save may have a ghost that I never meant to give up. So that save is still loaded when the folder turns up.

## Rules that must always hold
1. My notes are called in road order, each one once, exactly as I recorded them, even when they're wrong.
2. With any timing, the faster I go, the earlier a call comes, and it always leaves me room to brake.
3. Close bends are called together.
4. The road is the same on every attempt, and the ghost drives just as I did on my best one.
5. I'm never told that a good note put me off the road, or that I drove badly when I did what a bad note said.
6. Writing or erasing one note changes no other.
7. With true notes, every road can be driven cleanly.
8. The car never moves, no note changes and no road is forgotten while the terminal is too small.
9. On any terminal that the game plays on, every call that's ahead is on a card that I can see, and the results have both columns.
10. A road comes back with exactly the notes and the ghost that I left, and nothing that I do on one road changes another's.
11. Being killed, or a failing disk, leaves a road's save as it was before a change or after it, and never in between.
12. Until I forget a road, its best time never gets slower.
13. A save that's damaged or can't be read is never written over until I forget that road.
14. With the usual timing, every call comes exactly where it did before there were timings.
15. A timing changes when I hear a note, and never what it says or its order.
16. Choosing a timing changes no note, ghost or save.
17. Until I forget a road, the game never destroys a save that it didn't load or write.
18. If quitting exits with 0, every road that had notes or a ghost has a save.
19. A prompt always names the feature that its key would note.

## Other rules
- A road has ten bends, with at least one of each severity, two crests and two patches of gravel. Gravel covers a bend of severity 2 to 5, and the 10 m before it.
- By daylight I set the pace, and the car steers itself. I tap only a bend's severity, and its side and place are filled in.
- A second tap for a feature replaces the first. The prompt for a crest or gravel stays the same once it's noted.
- A tap with nothing in reach is noted where the car is, and is called like any other. A stray bend takes the side of the real one whose start is nearest, even if another ends nearer.
- Late calls keep their room to brake, which is to go on for 1.5 s and then stop, even where that makes them less than a third nearer.
- Calls go by whole meters, so with the late timing it can take 2 km/h more to make one earlier.
- The menu shows the timing of the next race, and not that of the one under way.
- Crests and gravel join a call just as bends do. Calls that don't fit in the row of large cards get small ones underneath, after a clear row and the word "then", and move up as earlier ones are passed.
- After three rows of cards (12 at 80 columns), notes that say the same thing share one, which has the nearest one's distance and a +. That's enough of a call for each of them.
- The verge slows the car to 36 km/h. The ditch stops it for 2 s, and then it's back on the center line. A crest taken above 107 km/h ends in a spin, which is always listed at the crest.
- A slide is blamed on the bend where it began, even if it ends in the next, and lasts until the car grips and stops moving sideways, either on the road or at 36 km/h on the verge. Staying on the verge isn't a new mishap, but a later crash from there is. Each bend, crest or false bend lists only its worst mishap, and a skid that stays on the road isn't one.
- A bad note is also blamed for a mishap that starts within 2 s of its bend, or of the end of a slide that began there, if it left the car within 1.5 m of the verge and the speed was safe, or if the car skidded there and was then too fast in spite of being in the right gear.
- A note of a bend that isn't there is blamed if the car was turned its way, from 15 m before it to 30 m after, and that took the car off the road, or left it at the edge for a mishap within 3 s. Apart from that and the line above, leaving a straight is a driving mistake.
- The driver has the benefit of the doubt for the few seconds in those two lines, and no longer. After that, a loose turn is a driving mistake, even if a bad note had left the car off center. A test mustn't fail on a race that this allows.
- A mishap counts against both the notes and the driving if the note was too fast and the car was faster still, or the driver missed the turn. A turn is missed if the mishap comes over 0.3 s into the bend, and the wheel has never been turned its way. So a very late turn with a note that's too fast is only the notes' fault, if it comes before the mishap that's listed.
- A missing note is blamed only for what a warning could have prevented: a spin after a crest, or going off at a bend, at any speed, since the note also says when and which way to turn. Steering off the side of a crest, or out of a bend that the car was taking, is a driving mistake.
- Every bad note is listed, even if it caused no mishap. The results say whether a bend is tighter or easier than its note, but not by how much, and a correction is only judged by the next race.
- An abandoned race leaves no ghost, and a tie keeps the old one. The ghost can't be hit, and is lost in the fog like anything else.
- The race's messages, such as "GO!", move down to keep clear of the cards.
- After a terminal has been too small, the list of results is scrolled only as far as the selected line needs.
- Below 24 rows, the view from above zooms out, to show as much of the road as it does on 24.
- The race clock counts the game's ticks, so it stops in the menu, on a terminal that's too small, and while the program is stalled or suspended.
- The menu may cover small cards, and never covers a large one. "Not saved" covers no card.
- The view from above marks where each crest and each patch of gravel starts, noted or not, and names it if there's room beside the mark. It does so in the results too.
- A note is saved within a second of being written or erased, and a best run within a second of crossing the line. That race's gap and results are still against the old ghost. Saving never makes the car stutter, unless the disk is slow at the rename that ends a save. That's the price of the file limits in package.stet, which stay.
- Going to a road from the list, even the one that I'm on, ends any drive, race or results. Nothing moves while the list is open, and it never says whether a note is right.
- In the list, a number that I've typed stays until I take it back, and `x` is still about the selected road. The key that declines to forget does nothing else, unless it's Ctrl-C.
- After a failure, saving is tried again at the next change or on quitting, and not before. Going to another road is a change.
- A road whose save is damaged, or was changed outside the game, says "Not saved" only while I'm on it. It makes quitting exit with 1 only if I've left a note or a ghost on it.
- A save that's copied in is noticed when its road next changes. After that it's looked at again at each change on any road, and on quitting. If it has gone by then, or is once more what the game last loaded or wrote, the road is saved as usual.
- Forgetting a road removes whatever save it has when the game gets to it, and none that comes after that.
- The road that I'm on counts as something to save, so quitting with a folder that never worked exits with 1, even if I wrote no note.
- With something unsaved, Ctrl-C exits with 1, as quitting does. Quitting waits for as long as the disk takes. A signal, even during that wait, gives saving 30 s more, and a second one changes nothing. The game ends by that signal as soon as it has saved, or else says "Not saved" first.
- Quitting reads every save. One that has been damaged since counts as not saved, even if I haven't changed its road. A healthy one that was put in its place doesn't, unless I have.
- If the folder only becomes usable during a game, its saves are loaded then, and never written over. One for a road that I've already noted or raced counts as changed outside the game, so what I did on that road isn't saved. One with just the same notes and ghost counts as mine.
- If the folder is swapped during a game, the new one is opened at the next change or on quitting. An exact copy of a save is the same save, and any other is treated as in the line above.
- If the record of the road that I was last on can't be read, the game opens on a random one.

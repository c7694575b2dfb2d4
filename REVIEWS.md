# Reviews

## 2027-01-09, at 6c894c0

### Bugs, worst first
1. **A save that's put in the folder during a game is written over, with no warning.** That's what restoring a backup does, if the game is open.
   - **Input:** keep a `road-7.save` that has notes and a ghost. Start with `--saves` on an empty folder and `--road 6`, and copy that file in. Press `n`, Enter, `c`, `q` and `q`.
   - **Right answer:** the save is left as it was, and either it's loaded or the game says "Not saved". TICKET.md says that "saves that turn up during a game are loaded and never written over", and rule 12 that a best time lasts until I forget the road. NOTES.md says that saves aren't read again, but not that one may be destroyed.
   - **What it did:** the title had road 7 with "no notes". The save, with 3 notes and a best time of 1:50.24, was replaced by one with 1 note and no ghost, and the game exited with 0. A save that's cut short, and copied in the same way, is written over too, against rule 13.
2. **A stray bend can take the side of the further real one.** It's minor, since the note is a bad one anyway.
   - **Input:** on road 1 by daylight, tap `2` at 0.68 km. That's about 30 m after a left bend (576 to 652 m), and about 80 m before a right one (from 762 m).
   - **Right answer:** LEFT 2. NOTES.md says that a stray bend "takes the direction of the nearest real one".
   - **What it did:** it noted RIGHT 2. Roads 1 to 40 have 38 bends where a tap that's 22 m after the end gets the next bend's side like that.

### For the owner to decide
Each of these was seen, and may be deliberate.
- **A healthy save is called damaged if the folder is swapped for an exact copy during a game,** as a sync or a restore might do. The next note makes its road "damaged", though the file is just what the game had read, and nothing more is saved for that road. A restart would mend it. But the only cure that README.md names is to forget the road, and that deletes its good notes and ghost. If the first change after the swap is to forget a road, the road comes straight back.
- **If the folder is removed, and I quit with no further change, every road is lost.** The game still had them, but it says nothing and exits with 0. One more note would have brought them all back.
- **A save that's a link to a good file outside the folder is listed as damaged.** A link to the whole folder works.
- **A false GRAVEL card doesn't count as an instruction.** On road 31, note GRAVEL at 135 m and LEFT 5 for the LEFT 4 at 145 m, so that the cards ask for fourth gear, which is safe. Take it in fifth and crash, and the results say "you did as they said", with no driving mistake.
- **The gap grows while I'm in the ditch beside the ghost.** Race road 7 twice with no keys. In the first ditch it climbs to "1.80 s behind the ghost" and on, and then goes back to "Level".

### What else was tried, and found sound
- **Driving,** through a caller that isn't committed. Roads 0 to 9999 are clean with true notes, for the perfect driver with each timing, and with late calls for one who never looks at the road and turns up to 0.2 s early or late. On 400 roads with late calls, each note was left out in turn, and each bend given every number that's too fast. Neither that blind driver nor the novice was ever blamed.
- **The built program on a terminal:** good and bad options, the largest road number and `n` after it, 80 by 20 and 400 by 110, Ctrl-Z in a race, and 6,000 random keys, clicks, pastes and resizes.
- **Its saves:** SIGTERM, SIGHUP, SIGINT and SIGQUIT just after a note, 80 kills while notes were being written, a second game, a save cut short, a pipe or a folder in a save's place, and an empty or relative `XDG_DATA_HOME`.
- A full or failing disk wasn't tried.

## 2027-01-09, at 06dd435
A second review of the same code, so the two bugs above still stand.

### Bugs
1. **On a slow disk, closing the terminal or a SIGTERM loses the last notes, and the game doesn't say "Not saved".** It's rare, since the saving that's left has to take over 5 s.
   - **Input:** start with `--saves` on an empty folder and `--road 7`. Make each sync take 2 s, with `strace -f -o /dev/null -p PID -e trace=fsync -e inject=fsync:delay_enter=2000000`. Press Enter, `c` and `g`, 0.2 s apart, and then close the terminal or send SIGTERM.
   - **Right answer:** both notes are saved, or else the game says "Not saved". README.md says that every change reaches the disk "on quitting, Ctrl-C or a hangup", and NOTES.md that with something unsaved, "after a signal, the game says so too". The Ctrl-C key on the same disk waits 8 s, and saves both.
   - **What it did:** it ended by the signal after about 5 s, and road 7 came back with 1 note. With syncs of 6 s it had none, and with syncs of 1 s both. No screen said "Not saved". After SIGTERM it printed "stopped: the grace period after a signal ran out" and a stack trace, 25 lines in all.

### For the owner to decide
Each of these was seen, and may be deliberate.
- **If the folder is emptied during a game, and not removed, the other roads are lost even after another change.** With road 7 saved, go to road 8, delete the folder's files and tap a note. The list still has road 7's 11 notes and best time, but only road 8 is saved, and the game exits with 0. Removing the folder itself would have brought them all back.
- **A crest is named in the view from above well before a tap counts for it.** On road 7 at 80 by 24, "crest ∩" appears at 0.60 km, for the crest at 0.73 km. Tap `c` then, and the notes say CREST, just as for a good tap. The results have two bad notes, one "nothing there" and one "missing". A bend has a prompt once it's in reach, but crests and gravel have none, and README.md's "Playing" doesn't give the 70 m.
- **Quitting on a slow disk waits without a word, and SIGINT doesn't end it.** That took 15 s with syncs of 4 s. Nothing was lost.

### What else was tried, and found sound
- **A full or failing disk,** by making the built program's system calls fail: the sync of a save or of its folder, the rename, the lock, the listing, and a limit on a file's size that was then lifted. Each time it saved or said "Not saved", exited with 1 if anything was left, and kept a whole save.
- **Places for saves:** `.`, `..` in the path, missing parents, a name that isn't UTF-8, links at each level of the usual place, no `HOME`, files whose names are nearly a save's, and a pipe, a folder or a link as `last-road`.
- **Whole games in the built program,** played from the screen at 80 by 20: noting, racing by the cards, correcting, and racing the ghost after a restart. Also 4,193 notes from keys that were sent all the way, forgetting roads one after another, restoring a save between games, and a terminal whose output is stopped. The race clock kept to real time.
- **The pictures,** in full color, 256 colors, 16 and none.
- **Several bad notes at once,** through a caller that isn't committed, with the timings taken in turn. On 6,000 roads with up to 15 missing, misjudged or stray notes, neither test driver was blamed beyond what NOTES.md allows. Nor was one who steers only by the notes, on 3,000 with none stray. One who holds the steering key through each bend was clean on 2,000 roads with true notes.

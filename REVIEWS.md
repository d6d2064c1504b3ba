# Reviews

## 2027-01-08, at 89aa585
I read the code and ran the built program in a terminal. I tried starting a round from an earlier time (twenty boards, two walls, a restart, boards that sat out or were left out), cancels and strike-outs, stamps with microseconds or odd years, logs that are cut short or start again, a damaged and a removed rulings.json, links, odd names and CSV forms, screens from 1 by 1 to 250 by 70, and a slow disk. I didn't try a power cut or a full disk.

### Bugs
Both need a slow disk, at the speeds that README.md describes. To get one with syncs of 50 ms, open a wall once so that the logs are copied, and then run:

    strace -f --seccomp-bpf -o /dev/null -e trace=fsync,fdatasync \
      -e inject=fsync,fdatasync:delay_exit=50000 tmp/main DAY

**1. On a slow disk, a pause or a result goes to the wrong board.**
- Input: boards 1 to 20 are in play at `15m+30s`, and a sync takes 50 ms. Type `1`, append a press to every board's log, and then type `2`, `r` and `s`, with 0.3 s between keys.
- Right answer: sente wins on board 12. NOTES.md says "Digits typed within a second and a half of each other make one board's number." README.md warns only that keys wait.
- What it did: it recorded the win on **board 2**, stopped that game's clocks, and wrote `2,A2,B2,15m+30s,sente won,107,1` to results.csv. Board 12 played on. The only sign was the usual green notice, naming board 2.
- `12p` paused board 2 in three tries of three, and board 12 on a fast disk. At 250 ms, four boards pressing was enough.
- It goes wrong the other way too. At 250 ms, just after nineteen boards pressed, I typed `1`, waited 3 s, and typed `2p`. That should pause board 2, and it paused board 12.

**2. On a slow disk, a digit in the `n` dialog sets a later start than was asked for.** This is minor, since the dialog shows the time that it got.
- Input: a sync takes 250 ms. Type `n`, append a press to all twenty logs, as happens when a round is called, and type `1` 0.3 s later. I typed it at 11:20:31.
- Right answer: "Start from 11:19:31", since the ticket says "that many minutes before the instant that I typed it". A first press in the seconds after that should be the new round's.
- What it did: "Start from 11:19:40".

### For the owner to decide
I saw each of these. They follow README.md or NOTES.md, or come with a warning, but could hurt.
1. **A start from an earlier time can drop a game in play.** Board 2's game began 100 s ago and is on move 3, and round 2 has no board 2. After `n` and `3`, the dialog says "Not started, and no result: board 2" while its card is running, and Enter is allowed. The game then reads "not started" with full clocks, nothing asks for a ruling, and a start can't be taken back. Should that be refused, as it is when the game has been lost on time?
2. **A slow disk can drop a flag during a pause.** At 250 ms, with nineteen boards pressing, I paused a player who had over 4 s left. The pause began 9.6 s after the key, and the card said "FLAG, PAUSED". No key gives that time back.
3. **Going "a minute further back" can take in a knock from the break.** With `0m+30s`, a knock 100 s ago and the real start 20 s ago, `n`, `2` and Enter gave LATE PRESS at once, and a loss in results.csv. The dialog names the board just as it would without the knock. Striking the knock out mends it, but README.md's advice doesn't mention the risk.
4. **A board whose clock resets can reverse an earlier round's result.** In round 2, board 1's log started again with `1970-01-01T00:00:05Z gote`. Round 1's row went from "sente won" to "sente lost on time". The wall said "round 1: 1 to rule on" and "log lost presses", but not "clock went back".
5. **A knock can undo a loss that reads "finished".** A recorded loss on time was DISPUTED by a late log, and I canceled the press in time, so the card said "finished". One more press made it FLAG DOWN, with "loss set aside", and took its row out of results.csv. It has to be recorded again.
6. **A result that's recorded after the round was called blocks an earlier start,** so the opening moves cost no time. This is the open question in NOTES.md.
7. **A log that's a link to a file outside the folder isn't read.** The card says "log: access is denied", though the file is readable. README.md doesn't say so. A link to the folder itself, or to a file of past games, works.

## 2027-01-08, at 2bbd6a8
I read the code and ran the built program in a terminal, looking where the review above didn't. I tried mistyped board numbers, taking back a result while the players play on, correcting an earlier round, a full disk and failing syncs (both injected by strace), a kill in the middle of a save, Ctrl-Z, a closed terminal, time zones, odd arguments, controls and line endings, reusing a folder, forty boards, and a day of ten rounds with 50,000 presses and 100,000 past games. I didn't try a real power cut. The code is as it was, so the two bugs above are still open.

### Bugs
**1. After a wrong digit, a result or a pause goes to a board that wasn't asked for.** This needs no slow disk.
- Input: boards 1 to 20 are in play at `15m+30s`. Meaning board 12, hit `4` by mistake and go straight on with `1`, `2`, `r` and `s`, with 0.3 s between keys.
- Right answer: no board is chosen, nothing is recorded, and the wall says so. NOTES.md says "Digits typed within a second and a half of each other make one board's number", and there's no board 412.
- What it did: "There's no board 41." showed until the next digit, which cleared it and chose **board 2**. It recorded the win there, stopped that game's clocks, and wrote `2,A2,B2,15m+30s,sente won,102,1` to results.csv. The only sign was the usual green notice, naming board 2.
- It needs no slip, either. I chose board `5`, and a little over a second later typed `17p`. That paused **board 7**.

**2. On a slow disk, Esc and then `[` are both lost, so a correction can go to the wrong round.**
- Input: round 2 is in play on twenty boards, sente won on round 1's board 3, and a sync takes 50 ms, as set up in the review above. Append a press to every log, and type Esc and `[`, 0.3 s apart. Wait 3 s, and type `3rg`.
- Right answer: the wall goes to round 1, whose board 3 becomes "gote won". It does that on a fast disk, and on the slow one without the Esc. README.md says that keys wait, and not that they're lost.
- What it did, in three tries of three: it stayed on round 2, as its top line showed, with no word about the keys. It ended **round 2's** game on board 3 and wrote `3,A3,B3,15m+30s,gote won,61,2`. Round 1's row still said "sente won".
- Without the wait of 3 s, it recorded nothing in either round, and said nothing.

### For the owner to decide
I saw each of these. They follow README.md or NOTES.md, or come with a warning, but could hurt.
1. **Taking back a result can make a player who pressed in time lose on time.** Each bug above can put a result on a game in play, so this is the likely next step.
   - With `0m+30s`, gote pressed at 0 s and sente at 10. I recorded a win by mistake at 17, gote moved at 19, and I reopened and resumed the game by 22. Sente then moved at 39 and gote at 54, so no move took over 20 s.
   - The wall ignored gote's press at 19, and then sente's as out of turn. It charged gote 39 s, said LATE PRESS, and wrote "gote lost on time" to results.csv. Canceling that press left the flag down.
   - NOTES.md says that a press after a result does nothing, but its rule 2 says "If I pressed in time I don't lose". Should moves made under a result that's taken back count, as they do in a pause?
2. **A game that's played on under a wrong result gives no warning.** After ten more moves in ten minutes, the card still said just "finished". Reopened, it was back on move 2, and those minutes were on neither clock.
3. **A ruling can take effect though the wall says that it couldn't be saved.** When only the sync of the folder failed, `1p` said "the ruling couldn't be saved", and the card said PAUSED beside that. A manager who tries `p` again would be asking for a resume. On a full disk the ruling was refused cleanly, but then no board can be paused.
4. **Yesterday's results.csv counts as past games only until the wall is restarted,** if the folder is used again and that file is named. The first wall gave an estimate from its twenty games, and said that they were kept in results-old-1.csv. The same command then gave "No estimate".
5. **A row that's added to results.csv by hand is erased at once,** with no notice and no copy, while a wall is open. A copy is kept only when a wall opens.
6. **A log whose lines don't end in a line feed gives no warning.** With two presses that each ended in a bare carriage return, the card said "not started".

# Notes

## Open questions
None.

## Rules that must always hold
1. **Byoyomi never carries over.** However fast I move, my next move starts with one ordinary period, and I never get a period back.
2. **Only timestamps lose a game on time.** If I pressed in time I don't lose, and if I pressed late I do, however late the wall reads the log. I don't lose because a result was recorded on my game and then taken back.
3. **Canceling a press neither creates nor loses time.** Every second of play is on my clock or my opponent's, and the two add up to the same before and after.
4. **A pause costs neither player any time, whoever presses during it.** No clock runs while my board is paused, or after its result. A mistaken loss on time that we played through isn't a result.
5. **A struck-out press has no effect on any clock, result or estimate,** even after a restart or on another wall.
6. **A ruling that the wall shows is never forgotten,** even if the power fails, another wall is open or a round starts.
7. **A ruling only ever goes to the game that was on my screen,** and to the board and round that I typed, or to none, whether or not a board's dialog was open when I began, and however slow the disk is.
8. **Every press belongs to exactly one round, by its stamp alone,** and no press or ruling of one round changes a clock or a result in another. So a new round's clocks count from when the players started them, if the start that I chose is before that, and they're the same on every wall and after a restart.
9. **Starting a round loses no press or result,** and never drops a game that the wall shows in play on a board that the new round leaves out. After a power cut, or on two walls at once, it has started once or not at all.
10. **A board in time trouble is never behind a quiet one.**
11. **The estimate uses only past games that lasted longer than this one has,** and says so when there are none.

## Other rules

### Clocks
- A press at the very last instant is in time. A move that runs past a period loses that period. Running past the last one, or past the main time of a control with no byoyomi, drops the flag.
- Clocks run on past a flag, so pause a board before settling a dispute. Canceling a press can drop a flag.
- Once a game has started, a press during a pause by the player on move is their move, and took the time that it had run until the pause. The opponent's clock waits for the resume. A pause doesn't renew the period, though a move during one does.
- A press does nothing if it's out of turn, comes after a late press, is under a result that stands, or is during a pause before the start or with the flag down. It's listed, and may come to count if another press is canceled.
- Identical lines in a log are one press. Different presses with the same time keep the log's order, and come before a ruling made at that instant.
- A press or ruling that's dated in the future waits for its time, and the card warns if that's over two seconds away.

### Rulings
- A board can be paused if it isn't paused and has no recorded result, and reopened if it has one. A reopened game is paused until it's resumed, and all the time that it stood under a result, or several in a row, counts as a pause.
- A loss on time can only be recorded against a clock that has run out. Any other result may overrule a fallen flag, until a late press is in the log.
- A loss by a late press is only taken back by a ruling on that press or an earlier one, by a newly read press or ruling that's stamped no later, or by a round that's started from before it.
- Whether a loss on time was mistaken is judged by the whole log, less the presses that are struck out now and the cancels made until then. So striking out a false start disputes a loss that was recorded because of it.
- A mistaken loss leaves the clocks stopped. Any press before the next pause or result sets it aside, and the clocks count as if it had never been recorded. The card then says "loss set aside" until the next pause, result or late press.
- If a mistaken loss was recorded during a pause, the pause goes on: the board stays disputed whoever presses, and a move counts, as does a knock until it's canceled. Once a game is reopened, the same goes for one that followed another result.
- The press that starts the game can't be canceled, and starts it even if it was canceled before it became the first.
- Only a press that set the clocks going can be struck out, even if it's canceled: the one that started the game, or one that set a mistaken loss aside. The other rulings stay as they were made, and the next press may then be struck out in turn. One that's struck out can always be brought back, as it was, and can't be canceled or restored meanwhile.

### The screen and the keys
- A board is in time trouble when either player has a minute or less of main time. Clocks are shown rounded up.
- The order is: boards that need a ruling, time trouble (least time in hand first), paused, playing, not started, finished. Otherwise it's by number.
- A card's warnings, and its result if it has one, take turns on its last line. At the foot of the wall, so do troubles with the files, the warning that it can't tell which board was meant, and reminders such as "round 1: 1 to rule on", which are three to a line.
- A card says "clock went back" while the board's own log has a press on a later line than one with a later stamp, if either is of the card's round, and even if either is canceled or struck out. A repeat of an earlier line doesn't count. The list marks the press on the later line, and the move's number is in the card's title, if there's room.
- Any key but a digit ends a number. If no board has that number, none is chosen and the wall says so, though it waits for the number to end if a board's number begins with it.
- A key that closes a board's dialog makes no ruling, and closes it even if it leads nowhere. `p` leaves it open.
- A key that waits for the disk chooses its board and round by when it was typed, but a ruling or a plain start takes effect when the wall gets to it. A digit in the `n` dialog counts back from when the wall read it.
- The warning that the wall can't tell which board was meant stays until a digit, an arrow or Esc that's typed after it appeared.

### The estimate
- The estimate is the time by which all games have even odds of being over, if paused and unstarted ones go on now. It's called a rough guess if any board has fewer than ten past games to go by. If one has none, it says "or later" instead.
- A game's length leaves out pauses and time past a flag. It ends when the result is recorded, since boards don't log that.
- Files of past games are read once, when a wall opens. Each counts once, however often it's named, but a copy of it counts again.
- If the folder's own results.csv is named, each row that it had when the wall opened counts until the round with that number is over, so no game counts twice. A row with no round is round 1's.

### Files
- A damaged log line is skipped. Its board's card warns of it in every round, unless a press of a round before the card's follows it, other than a repeat of an earlier line.
- A press that a wall has read still counts if its log can't be read or no longer has it, even after a restart. The card warns for as long as that lasts, but of lost presses only if they're its own, and of a missing log only if it has presses.
- A wall also reads and copies the logs of the next round's boards, while that round's file is sound.
- If a log's copy can't be read or written, the wall says so and goes on without it. Presses that weren't copied are then kept only until a restart.
- If rulings.json loses rulings or starts, or both a log and its copy lose presses, an open wall puts back those that it has, or says that it can't. If a round was started again meanwhile, the earlier start stands.
- results.csv has a row for each decided game, with its `round` in the last column, and is rewritten whenever that changes. Other lines in it are only kept, in a `results-old` file, if they're there when a wall opens.
- A wall takes a round's pairings once, when it finds that round started. While that file differs or can't be read, it says so and leaves results.csv alone. If it has never read the file, it shows the round with no boards until it can.
- A fault in a started round's pairings, past games or rulings.json, or in keeping an old results.csv, stops the wall from opening, and a damaged rulings.json is never written over.

### Starting a round
- A round starts with its file as it is when Enter is pressed, which has to be sound. The dialog follows the file, and stays open if the start is refused. If it has no other reason to show, it gives the one for the last refusal, until a digit is typed.
- A board whose game hasn't started doesn't hold up the round, even if it's paused or disputed. With a result it counts as finished, and without one the dialog names it as not started, going by the time of the start.
- The time that a digit sets stays fixed, and isn't rounded, though it's shown to the second. While the round's file is faulty, the dialog shows that time and names no boards as having pressed.
- A press at the very instant of a start belongs to the round before.
- Presses since the chosen time may have made a game, and even a loss on time, on a board that hadn't played. If the board is in the new round, they become its new game. If it isn't, the start is refused, and the dialog doesn't name the board as not started, but gives it as the reason if there's no other.
- If the current round's file has changed since a wall took it, that wall starts the next round only if both its own list of boards and the file's allow it.
- Every open wall goes to the new round. One that follows another's start ignores the keys that were waiting, or that come within 50 ms, and says so, though it still quits. The rest of a number that was begun before then chooses no board.
- A start that's dated in the future holds at once. Until its time, the cards of the rounds on either side of it warn "wall clock behind".

### Earlier rounds
- Going to another round leaves no board chosen. The counts and the estimate at the top are always the current round's.
- A ruling on an earlier round takes effect at the instant that the round ended, after those already made.
- There, a paused game that had started says NO RESULT, and one that hadn't says "not started" and needs no ruling.

# Notes

## Open questions
None.

## Rules that must always hold
1. **Byoyomi never carries over.** However fast I move, my next move starts with one ordinary period, and I never get a period back.
2. **Only timestamps lose a game on time.** If I pressed in time I don't lose, and if I pressed late I do, however late the wall reads the log. I don't lose because a result was recorded on my game and then taken back.
3. **Canceling a press neither creates nor loses time.** Every second of play is on my clock or my opponent's, and the two add up to the same before and after.
4. **A pause costs neither player any time, whoever presses during it.** No clock runs while my board is paused, or after its result. A mistaken loss on time that we played through isn't a result.
5. **A ruling that the wall shows is never forgotten,** even if the power fails or another wall is open.
6. **A board in time trouble is never behind a quiet one.**
7. **The estimate uses only past games that lasted longer than this one has,** and says so when there are none.
8. **A struck-out press has no effect on any clock, result or estimate,** even after a restart or on another wall.
9. **Every press belongs to exactly one round, by its stamp alone,** and no press or ruling of one round changes a clock or a result in another.
10. **Starting a round loses no press, ruling or result,** and never drops a game that the wall shows in play on a board that the new round leaves out. After a power cut, or on two walls at once, it has started once or not at all.
11. **A ruling only ever goes to the game that was on my screen,** and to the board and round that I typed, or to none, whether or not a board's dialog was open when I began, and however slow the disk is.
12. **A new round's clocks count from when the players started them,** so long as the start that I chose is before that. They're the same on every wall, and after a restart.

## Other rules
- A board's log has a line for each press, in the format that README.md gives.
- A press at the very last instant is in time, so 30 seconds of byoyomi allow a move of exactly 30 seconds.
- The manager may overrule a fallen flag with any result, until a late press is in the log. From then on the loss stands, unless there's a ruling on that press or an earlier one, or an earlier one turns up.
- A log that starts again loses nothing: the earlier presses still count, each in its own round.
- A move that runs past a period loses that period. Running past the last one, or past the main time of a control with no byoyomi, drops the flag.
- Once a game has started, a press during any pause by the player on move is their move, and took the time that it had run until the pause. If their flag was already down, it does nothing.
- A press out of turn, during a pause before the start, under a result that stands or after a late press does nothing, except that any press sets aside a mistaken loss on time. It's listed, and may come to count if another press is canceled.
- Identical lines in a log are one press. Different presses with the same time keep the log's order, and come before a ruling made at that instant.
- A press or ruling dated in the future waits for its time. The card warns if that's over two seconds away, and no ruling can be made on a board that has a later one.
- A damaged log line is skipped. A press that a wall has read still counts if its log can't be read or no longer has it, even after a restart. The card warns of all three, for as long as they last.
- The card says "clock went back" while the board's own log has a press on a later line than one with a later stamp, even if either is canceled or struck out. A repeat of an earlier line doesn't count. Meanwhile the move's number is in the card's title, if there's room.
- A card's warnings, and its result if it has one, take turns on its last line. So do troubles with the files, at the foot of the wall.
- If the wall's copy of a log can't be read or written, the wall says so and goes on without it. Presses that weren't copied are then kept only until a restart.
- Clocks run on past a flag, so pause a board before settling a dispute. Canceling a press can drop a flag.
- Only a press that set the clocks going can be struck out, even if it's canceled: the one that started the game, or one that set a mistaken loss aside. One that's struck out can always be brought back, as it was, and can't be canceled or restored meanwhile.
- The press that starts the game can't be canceled, and starts it even if it was canceled before it became the first.
- A loss on time is mistaken if that player had time left when it was recorded, by the whole log, less the presses that are struck out now, and the cancels made until then. So striking out a false start disputes a loss that was recorded because of it.
- A mistaken loss leaves the clocks stopped and the board disputed. If either player presses before the next pause or result, it's set aside, and the clocks count as if it had never been recorded. If the board was paused then, it stays disputed whoever presses. A card says "loss set aside" until the next pause, result or late press.
- A move counts if a mistaken loss was recorded during a pause. A knock there hands the move over too, until it's canceled.
- Once a game is reopened, the whole time that it stood under a result, or several in a row, counts as a pause, and presses made then do what they do in any pause. A mistaken loss on time keeps its own rules, so one that followed another result counts as recorded during a pause.
- A pause doesn't renew the period, though a move during one does. A reopened game is paused until it's resumed.
- A board is in time trouble when either player has a minute or less of main time. Clocks are shown rounded up.
- The order is: boards that need a ruling, time trouble (least time in hand first), paused, playing, not started, finished. Otherwise it's by number.
- Digits that each come within a second and a half of the last make one number, and any other key ends it. If no board has that number, none is chosen and the wall says so. If a board's number begins with it, the wall only says so once the number has ended.
- A key that waits for the disk chooses its board and round by when it was typed, but a ruling or a plain start takes effect when the wall gets to it. A digit in the `n` dialog counts back from when the wall read it.
- The warning that the wall can't tell which board was meant takes turns with any troubles with the files. It stays until a digit, an arrow or Esc that's typed after it appeared.
- A file of past games counts once, however often it's named. A copy of it counts again.
- A game's length leaves out pauses and time past a flag. It ends when the result is recorded, since boards don't log that.
- The estimate is the time by which all games have even odds of being over, if paused and unstarted ones go on now. It's called a rough guess if any board has fewer than ten past games to go by. If one has none, it says "or later" instead, and names the board.
- If rulings.json is removed or loses rulings or starts, an open wall puts back those that it has, or says that it can't. It does the same with presses that both a log and its copy have lost.
- A wall takes its files of past games once, when it opens, and a round's pairings once, when it finds that round started. While a started round's file differs or can't be read, it says so and leaves results.csv alone. If it has never read that file, it shows the round with no boards until it can.
- A fault in a started round's pairings, past games or rulings.json, or in keeping an old results.csv, stops the wall from starting, and a damaged rulings.json is never written over.

### Rounds
- A round starts with its file as it is when Enter is pressed. The dialog follows the file, and stays open if the start is refused.
- A start from an earlier time is judged by the games as they stood at that time, and so are the boards that the dialog names as not started. It can't be before a ruling, or before the current round's start.
- Presses since that time may have made a game, and even a loss on time, on a board that hadn't played. If the board is in the new round, they become its new game. If it isn't, they'd be in no game, so the start is refused, whether or not that game is decided. The dialog then doesn't name the board as not started, and gives it as the reason if there's no other.
- The chosen time isn't rounded, though it's shown to the second. The dialog doesn't name a board for a press at that very instant, or for one that's dated in the future. While the round's file is faulty, it shows just the time.
- If the dialog has no other reason to show, it gives the one for the last refusal, until a digit is typed.
- A wall reads and copies the logs of the next round's boards too, while that round's file is sound.
- If the current round's file has changed since a wall took it, that wall starts the next round only if both its own list of boards and the file's allow it.
- A board whose game hasn't started doesn't hold up the next round, even if it's paused or disputed. With a result, it counts as finished.
- Going to another round leaves no board chosen. A wall that follows another's start ignores the keys that were waiting, or that come within 50 ms, and says so. It still quits. The rest of a number that was begun before then chooses no board.
- A start that's dated in the future holds at once. Until its time, the cards of the rounds on either side of it warn "wall clock behind" and take no ruling, and no further round can start.
- If rulings.json was lost and a round was started again before a wall could put it back, the start with the earlier time stands.
- A ruling on an earlier round takes effect at the instant that the round ended, after those already made.
- No card of an earlier round says PAUSED. A paused game that had started says NO RESULT, and one that hadn't says "not started" and needs no ruling.
- "round 1: 1 to rule on" is at the foot of the wall, and takes turns with any troubles with the files.
- A missing log is only warned of on cards that have presses. A damaged line is warned of on that board's card in every round, unless a press of a round before the card's follows it. A repeat of an earlier line doesn't count.
- If the folder's own results.csv is named as past games, each row that it had when the wall opened counts until the round with that number is over. A row with no round is round 1's.

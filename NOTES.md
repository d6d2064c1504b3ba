# Notes

## Open questions
- **What does a board's log look like?** The brief doesn't say, so README.md defines a line for each press. Real boards may need another `press_log.parse`.
- **Is a press at the very last instant in time?** Here it is: 30 seconds of byoyomi allow a move of exactly 30 seconds. A hall that counts "ten" as a loss would want the opposite.
- **May the manager overrule a fallen flag?** Boards don't log resignations, so a flag often falls after the game has ended. Here the manager may record any result until a late press is in the log. From then on the loss stands, unless that press is canceled.
- **Can a false start be canceled?** Not here, since the time from then on would be lost.

## Rules that must always hold
1. **Byoyomi never carries over.** However fast I move, my next move starts with one ordinary period, and I never get a period back.
2. **Only timestamps lose a game on time.** If I pressed in time I don't lose, and if I pressed late I do, however late the wall reads the log.
3. **Canceling a press neither creates nor loses time.** Every second of play is on my clock or my opponent's, and the two add up to the same before and after.
4. **A pause costs nobody anything.** No clock runs while my board is paused, or after its result.
5. **A ruling that the wall shows is never forgotten,** even if the power fails or another wall is open.
6. **A board in time trouble is never behind a quiet one.**
7. **The estimate uses only past games that lasted longer than this one has,** and says so when there are none.

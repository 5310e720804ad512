# Notes

## Open questions
SPEC.md leaves these open. Each says what the server does for now.
- **Does running out end the game?** No. The team is reported as out, its clock goes below zero and play can go on. The cause may be a mistake that's yet to be corrected, so a forfeit is the umpire's call.
- **Who knows that the game is tied?** The operator, who says so after the last end. The server keeps no score.
- **What are the timeout limits?** How many a team has in regular play, how many in each extra end, and how long one lasts. When that time is up, the clock that it stopped starts again by itself.
- **Must a game survive a restart?** It doesn't. The server holds one game, in memory.

## Rules that must always hold
1. The two clocks never run together, whatever arrives from however many connections.
2. A team is charged only while it's thinking: never while a stone moves, in a timeout or between ends.
3. A correction moves exactly that stretch's time to the other team. None is lost or made up.
4. A team is out exactly when the record, as corrected, shows that it used up an allowance.
5. Each extra end starts with a fresh allowance, and a correction to regular play never touches it.
6. No team gets more timeouts, or longer ones, than the operator allowed.
7. Only the operator can change the clocks, and a refused command changes nothing.

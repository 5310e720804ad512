# Notes

## Open questions
SPEC.md leaves these open. Each says what the server does for now.
- **Does running out end the game?** No. The team is reported as out, its clock goes below zero and play can go on. The cause may be a mistake that's yet to be corrected, so a forfeit is the umpire's call.
- **Who knows that the game is tied?** The operator, who says so after the last end. The server keeps no score.
- **What are the timeout limits?** How many a team has in regular play, how many in each extra end, and how long one lasts. When that time is up, the clock that it stopped starts again by itself.
- **Must a game survive a restart?** It doesn't. The server holds one game, in memory.
- **Should wrong tokens be limited on the rink's own network, or short ones refused?** They aren't, and a four-digit token can be guessed in under a second. The server only logs a warning about one, so make it long and random, as README.md does.
- **Should places be kept for operators?** They aren't. Clients that ask for the status every few seconds can hold every place, and an operator who has to connect again then gets `error server_full` while the clock runs. One who is logged in is never put out. Keeping places would mean a limit on the number of scoreboards.
- **Should a mistaken timeout be correctable?** It isn't. One that's called for the wrong team stays spent, and the other team keeps its own.
- **Should a mistaken `end` or `tie` be correctable once a clock has started?** It isn't. The game stays an end ahead, so its real last end would be timed as an extra one, unless the operator skips the next `end`.

## Rules that must always hold
1. The two clocks never run together, whatever arrives from however many connections.
2. A team is charged only while it's thinking: never while a stone moves, in a timeout or between ends.
3. A correction moves exactly that stretch's time to the other team. None is lost or made up.
4. A team is out exactly when the record, as corrected, shows that it used up an allowance.
5. Each extra end starts with a fresh allowance, and a correction to regular play never touches it.
6. No team gets more timeouts, or longer ones, than the operator allowed.
7. Only the operator can change the clocks, and a refused command changes nothing.

## Other rules
- A team is out from the instant that its clock shows zero. It stays out in later ends, unless a correction clears it. If both are out, the server doesn't say which was first.
- Time and timeouts that weren't used don't carry into an extra end.
- A timeout can be called only while a clock runs, for either team. `think`, `throw` and `end` cut it short.
- The thinking after a timeout is a new stretch, so a turn that a timeout split takes two corrections.
- Moving the latest stretch also changes whose clock runs on, or starts again after the current timeout.
- A correction moves a whole stretch, and no timeout. It can be made until the game is cleared, and undone by moving the stretch back.
- An end can't be finished until a clock has run in it. A reopened end has the phase `stone`.
- Allowances and the length of a timeout have to be more than zero. A count of timeouts may be zero.
- A command takes effect when the server reads it, to the millisecond, so a clock runs on while a `throw` is delayed. Setting the machine's date moves no clock.
- A game has room for 100 ends, counting extra ones, and 5,000 stretches. Past those, `tie`, `think` and `timeout` get `error game_full`.
- A connection is closed after a failed login, a line of over 1,024 bytes (`error line_too_long`), or an unknown command from a client that hasn't logged in.
- A line that isn't finished within 30 seconds isn't run, and closes the connection, even an operator's.
- A public address may try 30 wrong tokens, and then one every two seconds. Any more get `error try_later`. A token of 16 bytes or more is always checked, so others' guesses don't lock out an operator who has one.
- A client that hasn't logged in is disconnected after a minute's silence, or after five seconds' if the server is full and another needs its place. An operator may stay silent for any time. A client that finds no place gets `error server_full`.
- Clients that haven't logged in share 10,000 replies a second, and past that they wait their turns. An operator's lines, and the first on any connection, need no turn.

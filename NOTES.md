# Notes

## Open questions
None.

## Rules that must always hold
1. A moment is charged to at most one team, and only if that team was thinking: never while a stone moves, in a timeout or between ends. So the two clocks never run together, and never lose more time than has passed, whatever arrives from however many connections and however the record is corrected. In a correction, the operator's word settles when a stone was moving and when a break finished.
2. A correction changes only the stretch or the timeout that it names, and never the phase or the current end. `move N TEAM` takes exactly that stretch's time to the other team, `retime` and `insert` change one team's time by exactly the difference, and `move timeout` changes nobody's thinking time.
3. A `retime` or a `move timeout` that's followed straight away by its opposite restores the game.
4. The record, as corrected, decides who is out. A team is out exactly when it has used up an allowance, and `first_out` names the team that did so first.
5. Each extra end starts with a fresh allowance, and a correction changes no allowance but that of the stretch's or the timeout's own end.
6. No team gets more timeouts, or longer ones, than the operator allowed.
7. Only the operator can change the clocks, and a refused command changes nothing.
8. Only `abandon` or a restart loses a game that's being played.
9. However many scoreboards are being served, and however often they ask, they never cost an operator a place. Short of a flood, an operator who logs in at once gets in, however many are being turned away too.
10. A server that starts has only tokens of 16 bytes or more, each of which can log in and is in no operator's name. No reply, log line or error gives a token away.

## Other rules
### Play
- Allowances and the length of a timeout have to be more than zero. A count of timeouts may be zero.
- Time and timeouts that weren't used don't carry into an extra end.
- A command takes effect when the server reads it, to the millisecond. Setting the machine's date moves no clock.
- A team is out from the instant that its clock shows zero, and stays out in later ends unless a correction clears it. That doesn't end the game, and play can go on.
- A timeout can be called only while a clock runs, for either team. `think`, `throw` and `end` cut it short.
- An end can't be finished until a clock has run in it. A reopened end has the phase `stone`.
- A game has room for 100 ends, counting extra ones, and 5,000 stretches. Past those, `tie`, `think`, `timeout` and `insert` get `error game_full`. The stretch that will follow a current timeout counts already.

### The record
- An end lasts from the `new`, `end` or `tie` that made it the current end, until its own `end`, or until now if it's still being played. After `reopen`, it goes on as if it had never been finished. The time between a last `end` and `tie` is in no end.
- A timeout holds the time that it actually ran, up to now if it's still running.
- Two spans overlap if they share more than an instant, so a stretch or a timeout of no length is in nobody's way.
- A stretch may shrink to nothing, and keeps its number, team and end. A running stretch reaches to now, and runs on when its start is moved.
- The latest stretch is the last one that `think` or the finish of a timeout started, wherever `retime` has put its edges. The status's `stretch` and `running`, `reopen`, and the clock that starts again after a timeout all go by the latest.

### Connections
- A connection is closed after a failed login, a line of over 1,024 bytes (`error line_too_long`), or an unknown command from a client that hasn't logged in.
- A line that isn't finished within 30 seconds isn't run, and closes the connection, even an operator's.
- After the reply that ends a connection, the server reads on until the client has been silent for a millisecond, or for about four in all. A client that sends after that is reset.
- Wrong tokens aren't limited on the rink's own network. A public address may try 30 wrong tokens, and then one every two seconds. Any more get `error try_later`. A token of 16 bytes or more is always checked, so others' guesses don't lock out an operator.
- A client that hasn't logged in is disconnected after a minute's silence. A scoreboard also gives way after five seconds' silence, if every place is taken and another client needs one. A silent scoreboard doesn't give way just because scoreboards are at their limit. An operator may stay silent for any time. A client that finds no place gets `error server_full`.
- A refusal that leaves a connection open, such as `error not_operator`, makes it a scoreboard just as a status does.
- No address has a limit of its own on places, since an operator may share one with scoreboards.
- Clients that haven't logged in share 10,000 replies a second, and past that they wait their turns. An operator's lines, and the first on any connection, need no turn.

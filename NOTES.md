# Notes

## Open questions
None.

## Rules that must always hold
1. The two clocks never run together, whatever arrives from however many connections.
2. A team is charged only while it's thinking: never while a stone moves, in a timeout or between ends. In a correction, the operator's word settles when a stone was moving and when a break finished.
3. `move N TEAM` takes exactly that stretch's time to the other team. None is lost or made up. `retime` and `insert` change one team's time by exactly the difference, and change no other stretch, nor the phase, the current end or any timeout.
4. A team is out exactly when the record, as corrected, shows that it used up an allowance.
5. Each extra end starts with a fresh allowance, and a correction changes no allowance but that of the stretch's or the timeout's own end.
6. No team gets more timeouts, or longer ones, than the operator allowed.
7. Only the operator can change the clocks, and a refused command changes nothing.
8. However many scoreboards are being served, and however often they ask, they never cost an operator a place. Short of a flood, an operator who logs in at once gets in, however many are being turned away too.
9. A server that starts has only tokens of 16 bytes or more, and each of them can log in.
10. No reply, log line or error gives a token away. The log names operators, so the server doesn't start if any name contains any token.
11. However the record is corrected, no moment is charged twice, or charged in a timeout. Together the teams are never charged more than has passed.
12. The opposite shift, sent straight after a `retime`, restores the game.
13. Moving a timeout changes nobody's thinking time, no stretch, and neither the phase nor the current end.
14. Moving a timeout straight back restores the game.
15. Only `abandon` or a restart loses a game that's being played.
16. `first_out` names the team that the record, as corrected, shows ran out first.

## Other rules
- Running out doesn't end the game. The team is reported as out, its clock goes below zero, and play can go on.
- The operator declares a tie, after the last end. The server keeps no score.
- The timeout limits are how many a team has in regular play, how many in each extra end, and how long one lasts. When a timeout is up, the clock that it stopped starts again by itself.
- A restart loses the game. Only the latest timeout can be moved, and none can be taken back. A mistaken `end` or `tie` can't be corrected once a clock has started.
- A team is out from the instant that its clock shows zero. It stays out in later ends, unless a correction clears it. If both are out, the log says which was first. They can't run out at the same instant.
- Time and timeouts that weren't used don't carry into an extra end.
- A timeout can be called only while a clock runs, for either team. `think`, `throw` and `end` cut it short.
- `move timeout` takes the timeout that was called last, whether it's running, used up or cut short. A running one runs on with the time that it had left, and the clock that it stopped still starts again.
- A moved timeout is refunded and paid for in the end where it was called. So moving one from before the current extra end changes neither count in the status.
- `move timeout TEAM` gets `error no_timeouts_left` if TEAM has none left in the allowance where the timeout was called. The timeout stays with the other team, even if TEAM really did call it.
- The thinking after a timeout is a new stretch, so a turn that a timeout split takes two corrections.
- Moving the latest stretch also changes whose clock runs on, or starts again after the current timeout.
- `move N TEAM` takes a whole stretch, and no timeout. Moving the stretch back undoes it, unless a timeout that interrupted that stretch finished in between. Then the wrong team's clock has started, and that new stretch needs moving too. Any correction can be made in every phase, until the game is discarded.
- The latest stretch is the last one that `think` or the finish of a timeout started, wherever `retime` has put its edges. An inserted stretch is never the latest. The status's `stretch` and `running`, `reopen`, and the clock that starts again after a timeout all go by the latest.
- A stretch lies wholly in its end. An end lasts from the `new`, `end` or `tie` that made it the current end, until its own `end`, or until now if it's still being played. After `reopen`, it goes on as if it had never been finished. The time between a last `end` and `tie` is in no end.
- A timeout holds the time that it actually ran, up to now if it's still running.
- Two spans overlap if they share more than an instant. So they may touch, and a stretch or a timeout of no length is in nobody's way.
- A stretch may shrink to nothing, and keeps its number, team and end. A running stretch reaches to now, and runs on when its start is moved.
- An end can't be finished until a clock has run in it. A reopened end has the phase `stone`.
- Allowances and the length of a timeout have to be more than zero. A count of timeouts may be zero.
- A command takes effect when the server reads it, to the millisecond, so a clock runs on while a `throw` is delayed. Setting the machine's date moves no clock.
- A game has room for 100 ends, counting extra ones, and 5,000 stretches. Past those, `tie`, `think`, `timeout` and `insert` get `error game_full`. The stretch that will follow a current timeout counts already.
- A connection is closed after a failed login, a line of over 1,024 bytes (`error line_too_long`), or an unknown command from a client that hasn't logged in.
- A line that isn't finished within 30 seconds isn't run, and closes the connection, even an operator's.
- Wrong tokens aren't limited on the rink's own network. A public address may try 30 wrong tokens, and then one every two seconds. Any more get `error try_later`. A token of 16 bytes or more is always checked, so others' guesses don't lock out an operator.
- The server can't tell who a connection is before its first line. Until then, the connection may lose its place at any moment, if every place is taken and another client needs one.
- A client that hasn't logged in is disconnected after a minute's silence. A scoreboard also gives way after five seconds' silence, if every place is taken and another client needs one. A silent scoreboard doesn't give way just because scoreboards are at their limit. An operator may stay silent for any time. A client that finds no place gets `error server_full`.
- A refusal that leaves a connection open, such as `error not_operator`, makes it a scoreboard just as a status does.
- No address has a limit of its own on places, since an operator may share one with scoreboards.
- After the reply that ends a connection, the server reads on until the client has been silent for a millisecond, or for about four in all. A client that sends after that is reset.
- Clients that haven't logged in share 10,000 replies a second, and past that they wait their turns. An operator's lines, and the first on any connection, need no turn.

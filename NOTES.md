# Notes

## Open questions
- **Should the log leave out operators' names?** It names each operator who logs in. So if someone writes a token as a name too, as in `TOKEN:TOKEN`, the log shows it.

## Rules that must always hold
1. The two clocks never run together, whatever arrives from however many connections.
2. A team is charged only while it's thinking: never while a stone moves, in a timeout or between ends.
3. A correction moves exactly that stretch's time to the other team. None is lost or made up.
4. A team is out exactly when the record, as corrected, shows that it used up an allowance.
5. Each extra end starts with a fresh allowance, and a correction to regular play never touches it.
6. No team gets more timeouts, or longer ones, than the operator allowed.
7. Only the operator can change the clocks, and a refused command changes nothing.
8. However many scoreboards are connected, and however often they ask, they never cost an operator a place.
9. A server that starts has only tokens of 16 bytes or more, and each of them can log in.
10. No reply, log line or error gives a token away.

## Other rules
- Running out doesn't end the game. The team is reported as out, its clock goes below zero, and play can go on.
- The operator declares a tie, after the last end. The server keeps no score.
- The timeout limits are how many a team has in regular play, how many in each extra end, and how long one lasts. When a timeout is up, the clock that it stopped starts again by itself.
- A restart loses the game. A mistaken timeout can't be corrected, nor can a mistaken `end` or `tie` once a clock has started.
- A team is out from the instant that its clock shows zero. It stays out in later ends, unless a correction clears it. If both are out, the server doesn't say which was first.
- Time and timeouts that weren't used don't carry into an extra end.
- A timeout can be called only while a clock runs, for either team. `think`, `throw` and `end` cut it short.
- The thinking after a timeout is a new stretch, so a turn that a timeout split takes two corrections.
- Moving the latest stretch also changes whose clock runs on, or starts again after the current timeout.
- A correction moves a whole stretch, and no timeout. It can be made until the game is cleared, and undone by moving the stretch back.
- An end can't be finished until a clock has run in it. A reopened end has the phase `stone`.
- Allowances and the length of a timeout have to be more than zero. A count of timeouts may be zero.
- A command takes effect when the server reads it, to the millisecond, so a clock runs on while a `throw` is delayed. Setting the machine's date moves no clock.
- A game has room for 100 ends, counting extra ones, and 5,000 stretches. Past those, `tie`, `think` and `timeout` get `error game_full`.
- A connection is closed after a failed login, a line of over 1,024 bytes (`error line_too_long`), or an unknown command from a client that hasn't logged in.
- A line that isn't finished within 30 seconds isn't run, and closes the connection, even an operator's.
- Wrong tokens aren't limited on the rink's own network. A public address may try 30 wrong tokens, and then one every two seconds. Any more get `error try_later`. A token of 16 bytes or more is always checked, so others' guesses don't lock out an operator.
- A client that hasn't logged in is disconnected after a minute's silence, or after five seconds' if every place is taken and another client needs one. A silent scoreboard doesn't give way just because scoreboards are at their limit. An operator may stay silent for any time. A client that finds no place gets `error server_full`.
- A refusal that leaves a connection open, such as `error not_operator`, makes it a scoreboard just as a status does.
- No address has a limit of its own on places, since an operator may share one with scoreboards.
- After the reply that ends a connection, the server reads on until the client has been silent for 0.1 seconds, or for 0.4 in all. A client that sends after that is reset.
- Clients that haven't logged in share 10,000 replies a second, and past that they wait their turns. An operator's lines, and the first on any connection, need no turn.

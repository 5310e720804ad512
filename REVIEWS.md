# Reviews

## 2027-01-06, at 5b2b9f5
**No bug found.**

### What I tried
All of it was on the built program, over real sockets.
- 200,000 random commands in 2,000 games, with allowances of a few milliseconds so that edges often meet. Every reply, and each game's last log, matched a model that I wrote for the review after reading the code. That covers `move timeout` beside the other corrections, `reopen` and extra ends.
- Odd lines: blank, tabs, CR, NUL, bad UTF-8, signs, huge numbers, the largest times and settings, and 1,024 and 1,025 bytes. Also about 30 odd values of OPERATORS, none of which got a token printed.
- A stranger's commands, a restart, and 16 operators sending the same `move timeout` at once, of whom exactly one succeeded each time.
- Commands followed at once by a close or a half-close, lines in pieces for 40 seconds, and an operator silent for 70 seconds while a moved timeout ran out on the real clock.
- A server of 40 places, filled and emptied by closes, resets and long lines. No seat was lost. Every login got in, even with 300 turned-away scoreboards retrying (after 1.5 seconds at worst), or after 200 connections that sent no whole line.
- The largest game, with 100 ends, 5,000 stretches and 4,900 timeouts, under 100 `log`s sent at once and a flood of `status`.

### For the owner to decide
README.md or NOTES.md allows each of these, but each could hurt a team. I saw them all. Games start from `new ends=2 time=1:00 extra_time=0:30 timeouts=1 extra_timeouts=1 timeout_length=1:00`, unless it says otherwise.

1. **A restart, or one mistaken `clear`, loses the game.** `clear` is accepted even while a clock runs. `new` can't set up unequal times or a later end, so there's no direct way to carry on. Should `clear` be refused in mid-game, or a game be resumable?
2. **A mistaken `end` costs the game an end, once the next clock starts.** After `think red`, `end` and `think yellow`, `reopen` gets `error nothing_to_reopen`. The next `end` shows `phase=over` with an end still to play, and `tie` only gives that end the extra allowance. Should this be correctable?
3. **A timeout that nobody called also gives free thinking.** After `think red`, `timeout red`, `advance 0:40` and `throw`, both `retime 1 stop +0:40` and `insert red 0:00 0:40` get `error overlap`. README.md says that the timeout stays spent, but not that the 40 seconds can never be charged. Should they be?
4. **A team can be left paying for the other's timeout.** After `think red`, `timeout red`, `advance 1:00` and a `timeout yellow` that red really called, `move timeout red` gets `error no_timeouts_left`. Yellow is then refused its own, which is the harm that the ticket set out to mend. The ticket lists no such refusal, and it's the open question in NOTES.md. A slip also stays for good once another timeout has been called.
5. **A repeated correction can act twice.** `retime 1 stop -0:10`, sent twice, refunds 0:20, as it would if two operators mended the same slip. With `timeouts=2`, a `move timeout red` that's repeated after yellow's next timeout moves that one too. Neither `status` nor `log` says whose the latest timeout is. Should `log` list the timeouts?
6. **Moving a stretch back doesn't wholly undo the move if a timeout finishes in between.** Send `think red`, `advance 0:10`, `timeout red`, `advance 0:59`, `move 1 yellow`, `advance 0:02` and `move 1 red`. The status has `running=yellow stretch=2 yellow=0:59.000`, and yellow pays until `move 2 red`. This follows from NOTES.md's rules on timeouts, but its "It can be undone by moving the stretch back" doesn't warn of it. Is a warning enough?
7. **In a huge game, scoreboards that all ask at once delay a `throw`, and the team pays.** On the real clock, with 100 ends and about 5,000 stretches, connected scoreboards each sent one `status` just before the `throw`. Red was overcharged by 0.4 seconds with 688 of them, 2.2 with 3,000 and 7.2 with 10,000. With 8 ends and about 150 stretches, it was 0.007, 0.03 and 0.12 seconds, so I don't count it as a bug in a real game.

## 2027-01-06, second review, at 6157486
**No bug found.** But an operator with the right token can get `error server_full` with nobody hostile about, so read items 8 and 9.

### What I tried
I looked where the review above didn't, on the built program, over real sockets. I read the game's code, but didn't repeat the comparison with a model.
- An operator coming back while scoreboards are at their limit, and 20 to 3,000 more retry: ones that hang up at once, ones that linger, and ones that connect before they ask. The operator's login came at once, or up to three seconds after connecting.
- Starting up: a second server on the same port, OPERATORS unset, empty or `{}`, `--manual-clock=false`, and tokens that look like HTTP, a hash or a space. Each token either logged in or kept the server from starting.
- A login and `clear` inside an HTTP request, which did nothing. Commands sent together with a line that's too long, where those before it were answered and the one after wasn't run.
- Pausing the process for three seconds while a clock ran, and 30,000 logins with nobody reading the server's log.
- 200,000 short connections and nearly a million commands in 4,000 games, with a memory limit of 16 MB. Memory stayed at about 5 MB.
- A game of 4,991 stretches, while 187 scoreboards and 15 operators asked for `status` and `log` and never read. With 16 MB the server dropped at least one of them, but it kept the game and served the operator who was reading.

### For the owner to decide
The numbers go on from the list above, and games start from the same `new`. I saw them all.

I don't count 8 and 9 as bugs, since they're the server library's way of holding off callers, and README.md warns that a flood can refuse a login. But it says a *hostile* flood, and NOTES.md's rule 8 says that scoreboards never cost an operator a place. Both start with a limit of 1,024 files, and 688 scoreboards being served. Should the server keep that promise here too, or should the two pages promise less?

8. **An operator who has a place can lose it before the login arrives.** Open 17 more connections, 5 ms apart, that send nothing yet. The 13th is closed within 0.15 seconds, and its `login TOKEN` gets `error server_full`, every time. NOTES.md gives such a client five seconds. It also happens with 40 spare scoreboards that each connect, ask a second later, and retry a second after a refusal. An operator whose login came 0.2 seconds after connecting was then refused 8 times in 84, and one who logged in at once, never in 85.
9. **Scoreboards that were turned away can get even a prompt login refused.** Open 600 more connections a second, each of which sends `status` at once and hangs up a second later. An operator who connected and logged in at once got `error server_full` 27 times in 145, while red's clock ran. At 500 a second it was 11 in 79, and at 400, or if they hung up promptly, never. Later tries got in, so an operator's client should retry.
10. **A late `end` and `tie` can leave a team out that never ran out.** Send `think red`, `end`, `think red`, `advance 0:50` and `throw`. The extra end begins, but the operator only sends `think red`, `advance 0:15`, and then `end` and `tie`. The status has `out=red`, though red used 0:50 of 1:00 and 0:15 of 0:30. `retime 3 stop -0:15` clears that, but gives red the 15 seconds free, and `insert red 0:50 1:05` charges them to regular play again. Should an `end` be retimable?
11. **A stray `think` ends a timeout for good.** After `think red`, `timeout red`, `advance 0:05` and `think red`, another `timeout red` gets `error no_timeouts_left`. Red's clock runs through the other 55 seconds, until the operator times them by hand and sends `retime 2 start +0:55`. Should a timeout be resumable?
12. **`out=both` doesn't say who ran out first.** After `think red`, `advance 1:10`, `think yellow` and `advance 1:05`, the operator has to add up the log to tell. If the first to run out forfeits, that decides the game. Should the status say?
13. **Anyone who can reach the server can keep every scoreboard out.** With a limit of 64 files, one stranger opens 24 connections and sends `status` on each. The rink's own scoreboard then gets `error server_full`, and no command frees a seat. Is keeping to the rink's network enough?

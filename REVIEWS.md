# Reviews

## 2027-01-06, at 5b2b9f5
**No bug found.**

### What I tried
All of it was on the built program, over real sockets.
- 200,000 random commands in 2,000 games, with allowances of a few milliseconds so that edges often meet. Every reply, and each game's last log, matched a model that I wrote for the review after reading the code. That covers `move timeout` beside the other corrections, `reopen` and extra ends.
- Odd lines: blank, tabs, CR, NUL, bad UTF-8, signs, huge numbers, the largest times and settings, and 1,024 and 1,025 bytes. Also about 30 odd values of OPERATORS, none of which got a token printed.
- A stranger's commands, a restart, and 16 operators sending the same `move timeout` at once, of whom exactly one succeeded each time.
- Commands followed at once by a close or a half-close, lines in pieces for 40 seconds, and an operator silent for 70 seconds while a moved timeout ran out on the real clock.
- A server of 40 places, filled and emptied by closes, resets and long lines. No seat was lost. Every login got in, even with 300 turned-away scoreboards retrying (after 1.5 seconds at worst), or after 200 connections that sent no whole line.
- The largest game, with 100 ends, 5,000 stretches and 4,900 timeouts, under 100 `log`s sent at once and a flood of `status`.

### For the owner to decide
README.md or NOTES.md allows each of these, but each could hurt a team. I saw them all. Games start from `new ends=2 time=1:00 extra_time=0:30 timeouts=1 extra_timeouts=1 timeout_length=1:00`, unless it says otherwise.

1. **A restart, or one mistaken `clear`, loses the game.** `clear` is accepted even while a clock runs. `new` can't set up unequal times or a later end, so there's no direct way to carry on. Should `clear` be refused in mid-game, or a game be resumable?
2. **A mistaken `end` costs the game an end, once the next clock starts.** After `think red`, `end` and `think yellow`, `reopen` gets `error nothing_to_reopen`. The next `end` shows `phase=over` with an end still to play, and `tie` only gives that end the extra allowance. Should this be correctable?
3. **A timeout that nobody called also gives free thinking.** After `think red`, `timeout red`, `advance 0:40` and `throw`, both `retime 1 stop +0:40` and `insert red 0:00 0:40` get `error overlap`. README.md says that the timeout stays spent, but not that the 40 seconds can never be charged. Should they be?
4. **A team can be left paying for the other's timeout.** After `think red`, `timeout red`, `advance 1:00` and a `timeout yellow` that red really called, `move timeout red` gets `error no_timeouts_left`. Yellow is then refused its own, which is the harm that the ticket set out to mend. The ticket lists no such refusal, and it's the open question in NOTES.md. A slip also stays for good once another timeout has been called.
5. **A repeated correction can act twice.** `retime 1 stop -0:10`, sent twice, refunds 0:20, as it would if two operators mended the same slip. With `timeouts=2`, a `move timeout red` that's repeated after yellow's next timeout moves that one too. Neither `status` nor `log` says whose the latest timeout is. Should `log` list the timeouts?
6. **Moving a stretch back doesn't wholly undo the move if a timeout finishes in between.** Send `think red`, `advance 0:10`, `timeout red`, `advance 0:59`, `move 1 yellow`, `advance 0:02` and `move 1 red`. The status has `running=yellow stretch=2 yellow=0:59.000`, and yellow pays until `move 2 red`. This follows from NOTES.md's rules on timeouts, but its "It can be undone by moving the stretch back" doesn't warn of it. Is a warning enough?
7. **In a huge game, scoreboards that all ask at once delay a `throw`, and the team pays.** On the real clock, with 100 ends and about 5,000 stretches, connected scoreboards each sent one `status` just before the `throw`. Red was overcharged by 0.4 seconds with 688 of them, 2.2 with 3,000 and 7.2 with 10,000. With 8 ends and about 150 stretches, it was 0.007, 0.03 and 0.12 seconds, so I don't count it as a bug in a real game.

# Thinking time

In curling, each team has an allowance of time for deciding its shots. This TCP server keeps both teams' clocks. An *operator* at the rinkside sends it a line of text whenever a team starts thinking, a stone is thrown, a timeout is called or an *end* (a round of play) is over. *Scoreboards* connect to read the clocks.

The server records each unbroken run of one team's clock, which is called a *stretch*. If a stretch was charged to the wrong team, the operator moves it across. If a press was late or missed, the operator records what really happened. Either way, the server decides afresh who has run out. The latest timeout can be moved to the other team too.

## Running it
This bash script builds and starts the server, times a short end on the real clock while a scoreboard watches, and stops the server. Run it from the project's top folder.

```bash
stet build
TOKEN=$(od -An -N16 -tx1 /dev/urandom | tr -d ' \n')

# Start the server, and wait for the line that says it's listening.
exec 5< <(OPERATORS=ann:$TOKEN exec tmp/main --listen 127.0.0.1:7000)
server=$!
read -r <&5

# Open a connection for the operator, and another for a scoreboard.
exec 3<> /dev/tcp/127.0.0.1/7000 4<> /dev/tcp/127.0.0.1/7000
operator() { echo "$1" >&3; read -r reply <&3; [[ $reply == ok* ]] || echo "$reply"; }
scoreboard() { echo status >&4; read -r reply <&4; echo "$reply"; }

operator "login $TOKEN"
operator "new ends=8 time=30:00 extra_time=4:30 timeouts=1 extra_timeouts=1 timeout_length=1:00"
operator "think red";    sleep 2; scoreboard  # Red's clock runs.
operator "throw";        sleep 1; scoreboard  # Both rest while the stone moves.
operator "think yellow"; sleep 3; scoreboard  # Yellow's clock runs.
operator "throw"
operator "end";          sleep 1; scoreboard  # Both rest until the next end begins.

kill $server
exec 3>&- 4>&- 5<&-
```

The scoreboard sees these lines, give or take a few milliseconds:

    ok end=1 extra=0 phase=thinking running=red stretch=1 red=29:57.998 yellow=30:00.000 timeout=0:00.000 red_timeouts=1 yellow_timeouts=1 out=none
    ok end=1 extra=0 phase=stone running=none stretch=1 red=29:57.998 yellow=30:00.000 timeout=0:00.000 red_timeouts=1 yellow_timeouts=1 out=none
    ok end=1 extra=0 phase=thinking running=yellow stretch=2 red=29:57.998 yellow=29:56.998 timeout=0:00.000 red_timeouts=1 yellow_timeouts=1 out=none
    ok end=2 extra=0 phase=waiting running=none stretch=2 red=29:57.998 yellow=29:56.998 timeout=0:00.000 red_timeouts=1 yellow_timeouts=1 out=none

A real end has a `think` and a `throw` for each of its sixteen stones. After the last end, the operator sends `tie` if an extra end is due, since the server keeps no score, or else `clear` to make way for the next game.

### Operators and their tokens
OPERATORS lists `name:token` pairs, separated by commas, or is a JSON object like `{"token":"name"}`. Each token has to be one word of 16 to 1,018 bytes, which is the most that fits on a `login` line. No name may contain any of the tokens, since the server's log names each operator who logs in. If either rule is broken, the server says which and exits with code 2 before it listens. Make the tokens random, as above. Nothing is encrypted, so keep the server on the rink's own network.

### Trying it without waiting
With `--manual-clock`, time stands still until the operator sends `advance`. It's for tests, so leave it out for a real game. In this script, red runs out because of a mistake, and is then cleared:

```bash
stet build
TOKEN=$(od -An -N16 -tx1 /dev/urandom | tr -d ' \n')
exec 5< <(OPERATORS=ann:$TOKEN exec tmp/main --listen 127.0.0.1:7001 --manual-clock)
server=$!
read -r <&5

exec 3<> /dev/tcp/127.0.0.1/7001
say() { echo "$1" >&3; read -r reply <&3; echo "$reply"; }
say "login $TOKEN"
say "new ends=8 time=30:00 extra_time=4:30 timeouts=1 extra_timeouts=1 timeout_length=1:00"
say "think red"; say "advance 29:00"; say "throw"
say "think red"; say "advance 1:30"; say "throw"
say "move 2 yellow"

kill $server
exec 3>&- 5<&-
```

The last two replies are:

    ok end=1 extra=0 phase=stone running=none stretch=2 red=-0:30.000 yellow=30:00.000 timeout=0:00.000 red_timeouts=1 yellow_timeouts=1 out=red
    ok end=1 extra=0 phase=stone running=none stretch=2 red=1:00.000 yellow=28:30.000 timeout=0:00.000 red_timeouts=1 yellow_timeouts=1 out=none

## What's proved, and what's only tested
Stet's compiler proves these rules for every game and every order of commands:
- The two clocks never run together, and no moment is charged twice, however the record is corrected.
- Both clocks rest while a stone moves, during a timeout and between ends.
- Moving a stretch takes exactly its time to the other team.
- A correction to regular play leaves every extra end's allowances alone.
- A team is out exactly when the record, as corrected, shows that it used up an allowance.
- No team gets more timeouts, or longer ones, than the operator allowed.
- Only a connection that has shown an operator's token can change the game, and a refused command changes nothing.

The proofs are about the game as the server keeps it. The text of the status and the log is only tested, and so is reading the times and settings on a line. How the server copes with crowds, floods and the largest games is only tested too.

`stet prove` checks the proofs, and `stet test --scripts` runs the tests. [The proofs in detail](#the-proofs-in-detail) and [The tests in detail](#the-tests-in-detail) give the full account.

## The protocol
A request is one line of lower-case words. A TEAM is `red` or `yellow`, and a TIME is minutes and seconds, such as `38:00` or `0:02.5`. Stretches are numbered from 1. *Game time* counts from `new`, through every phase, and the log's `now`, `start` and `stop` are game times. Anyone may send `status` and `login`, and the rest are for operators.

| Request | What it does |
|-|-|
| `status` | Reads the clocks. A scoreboard sends this as often as it redraws |
| `login TOKEN` | Makes this connection an operator's |
| `new ends=N time=TIME extra_time=TIME timeouts=N extra_timeouts=N timeout_length=TIME` | Sets up a game. `time` and `timeouts` are each team's for all of regular play, and the `extra_` ones for each extra end |
| `think TEAM` | Starts that team's clock, and stops the other's or a timeout |
| `throw` | A stone is thrown, and both clocks rest |
| `timeout TEAM` | Spends one of the team's timeouts. The running clock rests until it's up |
| `end` | The end is over, and both clocks rest |
| `tie` | After the last end, adds an extra one |
| `reopen` | Takes back `end`, and any `tie` after it, until a clock next starts |
| `log` | Lists the stretches: `ok stretches=N now=TIME`, then N lines like `stretch=2 end=1 team=red length=1:30.000 start=29:00.000 stop=30:30.000`. A running stretch has `stop=none`. When both teams are out, and only then, the first line ends with `first_out=TEAM` |
| `move N TEAM` | Charges stretch N to that team in place of the other |
| `move timeout TEAM` | Counts the latest timeout as that team's in place of the other's |
| `retime N start SHIFT`, `retime N stop SHIFT` | Moves that edge of stretch N. SHIFT is `-TIME` for earlier or `+TIME` for later, and isn't zero |
| `insert TEAM START STOP` | Records thinking that no clock caught, between two game times. STOP is after START. The new stretch takes the next number, and belongs to the end that it lies in |
| `clear` | Discards the game, so that `new` can set up another. Once a clock has been started, it gets `error game_in_play` unless the phase is `over` |
| `abandon` | Discards the game in any phase, as when a team concedes |
| `advance TIME` | Moves a manual clock forward |

A refusal is `error` and one of the words in [src/refusal.stet](src/refusal.stet). Otherwise `login`, `clear` and `abandon` reply `ok`, and all the others but `log` reply with the status:

| Field | What it shows |
|-|-|
| `end`, `extra` | The current or coming end, and which extra end that is, or 0 |
| `phase` | `waiting` for the end to begin, `thinking`, `stone`, `timeout` or `over` |
| `running` | The team whose clock runs, or `none` |
| `stretch` | The number of the stretch whose clock started last, which is never an inserted one |
| `red`, `yellow` | The time left in regular play, or in this extra end. It's negative for a team that has gone over |
| `timeout` | What's left of the current timeout |
| `red_timeouts`, `yellow_timeouts` | How many more the team may call |
| `out` | Who has used up any allowance in this game: `none`, `red`, `yellow` or `both` |

With `out=both`, send `log` to see who forfeits. Its `first_out` is the team that used up any allowance at the earlier game time, by the record as corrected, so a correction can change it.

## Mending a stretch for the wrong team
Send `log` to find the stretch's number, and then `move N TEAM`. Moving the latest stretch also changes whose clock runs on, or starts again after the current timeout.

The thinking after a timeout is a new stretch, so a turn that a timeout split takes two moves.

Moving the stretch back undoes the move, **unless a timeout that interrupted it finished in between.** Then the wrong team's clock has started, in a new stretch, and that needs moving too. So if red's stretch 1 was moved to yellow during such a timeout:

    move 1 red
    move 2 red

## Mending a late or missed press
Send `log` to find the stretch's number and its game times. A correction works in every phase until the game is discarded, and the team's time changes by exactly the difference, in the allowance of that stretch's end. The opposite shift undoes a `retime`.

**A late `throw`.** Red thought for 0:20 in stretch 1, but `throw` came 25 seconds late. Move the stop earlier, and red gets 0:25 back:

    retime 1 stop -0:25

**A late `think`.** Yellow had been thinking for 15 seconds when `think yellow` started stretch 2. Move the start earlier, even if the clock is still running:

    retime 2 start -0:15

If red's clock was running in those 15 seconds, make room first, with `retime 1 stop -0:15`.

**A missed `throw`.** Red threw at 0:20, and yellow thought from 0:45 to 1:15, but red's clock ran through it all, so the log has `stretch=1 end=1 team=red length=1:15.000 start=0:00.000 stop=1:15.000`. Cut red's stretch back, and then add yellow's:

    retime 1 stop -0:55
    insert yellow 0:45 1:15

If red's clock is still running, stop it first, with `throw` or `think yellow`. An inserted stretch can be moved and retimed like any other.

`retime` and `insert` get the first of these refusals that applies. NOTES.md says how long an end and a timeout last.

| Refusal | Why |
|-|-|
| `no_such_stretch` | The game has no stretch N |
| `still_running` | It names the stop of the running stretch |
| `negative_length` | The stretch would stop before it starts |
| `outside_end` | The stretch wouldn't lie wholly in its end. An inserted one has to lie wholly in one end in which a clock has been started |
| `overlap` | It would overlap another stretch or a timeout. They may touch |
| `game_full` | There's no room to insert among the 5,000 stretches |

## Mending a timeout for the wrong team
Red called a timeout, but the operator sent `timeout yellow`. This charges it to red, and gives yellow its timeout back:

    move timeout red

It works while the timeout is running or at any time after it, until the game is discarded. A running timeout runs on with the time that it had left, and the clock that it stopped still starts again. `move timeout yellow` undoes it.

**Only the latest timeout can be moved,** so mend the slip before the next one is called. **A timeout that nobody called can't be taken back:** one team or the other pays for it.

The timeout stays in the end where it was called. So if that was before the current extra end, the move changes neither count in the status. It gets the first of these refusals that applies.

| Refusal | Why |
|-|-|
| `no_such_timeout` | No timeout has been called in this game |
| `already_charged` | The latest timeout is TEAM's already |
| `no_timeouts_left` | TEAM has used all its timeouts for regular play, or for that extra end if it was called in one |

## Limits
**Scoreboards.** The server has as many places for connections as its open files and memory allow: 704 with a limit of 1,024 files, or 40 with 64. A scoreboard is a connection that has been answered, is still open, and hasn't logged in. Scoreboards may hold all the places but 16, or half, rounded down, if there are fewer than 32. Operators may use any place.

At that limit, a new connection's first line has to be `login TOKEN`. Any other gets `error server_full`, or `error line_too_long`, and the connection is closed. Until its first line arrives, the server can't tell who a connection is, so a full server may give its place to a newer one at any moment. **An operator's client should log in as soon as it connects, and try again on a new connection after `error server_full`.**

**Floods.** An operator who logs in at once gets in while scoreboards are at their limit and others are being turned away, whether or not those hang up. That's tested with 1,000 a second, each of which sends its line as soon as it connects.

**A heavier flood, hostile or not, can still delay an operator's login, or get it `error server_full`,** for as long as the flood lasts. So can a crowd that connects first and speaks later, since 16 such connections fill the places that are kept for operators. If very many clients are turned away together, some are reset with no reply. One stranger can also take all the scoreboards' places, and no command frees them. An operator who is logged in never has to give up a place, so log in early and stay connected.

**Huge games.** Scoreboards that all ask at once delay a `throw` that arrives just after them, and the thinking team pays for the delay. With 100 ends and about 5,000 stretches, it has been measured at 0.4 seconds for 688 scoreboards, 2.2 for 3,000 and 7.2 for 10,000. In a real game of 8 ends and about 150 stretches, it was 0.007, 0.03 and 0.12 seconds. If memory is short, the server may also drop a client that keeps asking and never reads its replies. That has been seen in a huge game with a limit of 16 MB, and the game was kept.

**What can't be undone:**
- The server holds one game, in memory, and a restart or `abandon` loses it. So does `clear` after the last end, even if a `tie` was due. `new` can't set up unequal times or a later end, so there's no direct way to carry on a lost game.
- A timeout can't be taken back, and once another has been called, it can't be moved. Nor can it be moved to a team that has none left, so the other team pays, whoever really called it.
- A mistaken `end` or `tie` can't be corrected once a clock has started. Nor can a late one be retimed, so thinking from before it can't be charged to the next end. So a late `end` and `tie` can leave a team out that never ran out. A `retime` clears that, but gives the team that thinking for free.
- After a mistaken `end` in regular play that can't be reopened, the server is one end ahead. Leave out the next `end`, and it's back in step.
- Thinking during a timeout that nobody called can't be charged: `retime` and `insert` get `error overlap`. Send `think TEAM` as soon as you notice, which cuts the timeout short.
- A timeout that was cut short can't be resumed, but `retime` can refund the thinking that was charged in its place. If a stray `think` started stretch 2 with 0:55 of a timeout left, wait until that time is up, and send `retime 2 start +0:55`.
- A `retime` that's sent twice acts twice. If you aren't sure that one was carried out, read `log` before you send it again. The opposite shift takes back the second.
- A `move timeout` that's sent again after the next timeout has been called can move that one too. Neither `status` nor `log` says whose the latest timeout is.

## The proofs in detail
### The record
These claims are in src/game.stet and its parts in src/game/. No other code can write a game's fields.
- However the record is corrected, no moment is charged twice, or charged in a timeout, and each stretch lies wholly in its end. Together the teams are never charged more than has passed.
- A stretch keeps its number and its end. It grows while its clock runs, and otherwise only a `retime` that names it changes its times. Only a `move` that names it changes its team. It becomes the latest stretch only when its clock starts.
- The settings given to `new` never change, and only `end`, `tie` and `reopen` change which end the game is in.
- Its own code never panics, as long as time doesn't go backward.

### Play
These are in src/game/passing_time.stet, src/game/play.stet and src/game/two_calls.stet, and on `Game` itself.
- When time passes, at most one team is charged, and it's charged exactly the time that it spent thinking. It makes no difference how often the clocks are brought up to date.
- Passing time charges nobody while a stone moves, in a timeout or between ends. Within a game, only passing time and a correction change what a team has been charged.
- No team gets more timeouts, or longer ones, than the operator allowed. `timeout TEAM` spends one of that team's, and it stays spent unless `move timeout` charges it to the other team. A timeout can be cut short, but never lengthened or resumed.
- Each extra end starts with all its time and timeouts.
- `reopen` is accepted exactly when an end has been finished and no clock has started since. It goes back to that end, with the clocks at rest and nothing else changed.

### Corrections
These are in src/game/corrections.stet and src/game/two_calls.stet.
- A correction to regular play leaves every extra end's time and timeouts alone, and one to an extra end changes only that end's.
- `move N TEAM` is accepted for any stretch that's charged to the other team, and moves exactly its time, in the end where it was spent. Moving it back restores the game, if no time has passed in between. (If a timeout has finished in between, the stretch that followed it may need moving too.)
- `retime` and `insert` get the first refusal in their table that applies, and are accepted if none does. The team's time changes by exactly the difference, and no other stretch changes, nor the phase, the current end or any timeout.
- The opposite shift, as the next command after a `retime`, is accepted and leaves the game as if neither had been sent, however much time has passed between them.
- `move timeout` gets the first refusal in its table that applies, and is accepted if none does. Only the latest timeout's team changes: nobody's thinking time does, nor any stretch, the phase, the current end or what's left of the timeout.
- Moving a timeout back, as the next command, is accepted and leaves the game as if neither move had been sent, however much time has passed between them.

### Running out
These are in src/game/running_out.stet.
- A team is out exactly when its stretches, as corrected, add up to an allowance or more.
- A team is named as the first out exactly when both are out. By the record as corrected, it had used up an allowance before the other team had used up any.

### From a line to the game
These are in src/protocol.stet, src/talk.stet, src/state.stet and src/main.stet.
- A line is only taken for the request, the team, the stretch and the edge that its words name.
- A connection changes nothing, and isn't sent the log, until it has shown an operator's token. Nothing but a line on a connection reaches the state.
- A connection that hasn't logged in has to wait for a turn between one line and the next. How often turns come, and how long such connections can delay an operator, is only tested.
- An operator's command, once it's been understood, is accepted exactly when the game's rule for it accepts it. No command but `abandon` loses a game that's being played, and only it and `clear` lose any game. `clear` is refused exactly when a clock has been started and the phase isn't `over`.
- A command takes effect at the instant that the server reads its clock for it, with no other command in between. The time up to that instant is charged first. Only `advance` moves a manual clock.
- Nothing else changes the game along with a command. A line makes at most one change, and a refused line makes none.

### Scoreboards and tokens
These are in src/seats.stet, src/talk.stet, src/tokens.stet and src/main.stet.
- Each scoreboard holds one *seat* for as long as it's served. A connection that has no seat and hasn't logged in can do nothing but log in, and is closed otherwise.
- Seats always leave 16 of the server's places for others, or half if there are fewer than 32, and one is only refused at that limit. Neither an operator nor a login needs one. That the number of places is right, that seats are given back, and that an operator really gets a place, is only tested.
- The server doesn't listen unless each token that it found in OPERATORS has 16 to 1,018 bytes, reads back whole from a `login` line, and is in none of the names that it found. That it finds the same names and tokens as the library that judges logins is only tested.

### Where the proofs stop
The proofs cover the game as the server keeps it, and not the text of the status or the log. So the times, the counts, who is out, who was out first and the refusal that a reply shows are only tested, as is reading the times and settings on a line. Outside the game's own code, the proofs say nothing of a call that panics. They trust Stet's libraries to split the input into lines, to judge a token, and to commit changes whole and one at a time. That the real clock never goes back past a game's last command is checked on every call.

## The tests in detail
These things are only tested. The .tests files use a simulated network and clock, and the scripts in test/ run the built program over real sockets.

| What | Where |
|-|-|
| That a well-formed line is understood, and that its times, shifts and settings are read correctly | src/protocol.tests, src/millis.tests, src/session.tests |
| What each reply says, including which refusal it names. Generated lines go to the whole server, on both kinds of clock, and each reply has to match a tick-by-tick model's, byte for byte | src/session.tests. The model is src/timekeeper.tests, and src/generated_games.tests compares it with the game alone |
| Worked examples of play, of each correction, of running out, and of `clear` and `abandon` | src/play.tests, src/corrections.tests, src/running_out.tests, src/clearing.tests, and src/game.tests with no server |
| That setting the machine's date moves no clock, and that a shutdown doesn't wait for idle clients | src/main.tests |
| That commands from several connections take effect one at a time | src/races.tests, and test/races.py with 16 operators |
| A full server, who gives way, silent clients, and unfinished or long lines | src/connections.tests, test/places.py |
| That scoreboards get exactly their share as they come, log in and go, and that an operator gets any place that's free, even from the same address | src/scoreboards.tests, src/crowd.tests with generated clients, and test/places.py under real limits on files and memory |
| That a prompt login gets in while up to 1,000 clients a second are being turned away, and that each of those is told why | test/logins.py |
| That the server starts exactly when every token is good and in no name, in each form of OPERATORS, that each then logs in, and that a refusal shows no name or token | src/startup.tests, test/tokens.py |
| That a flood of lines from strangers doesn't hold up an operator's command for long, or use up the memory | src/turns.tests, and test/floods.py with 3,000 connections |
| The limit on wrong tokens, and that neither a stranger's replies nor the server's log gives a token away. How long a reply takes isn't compared | src/login.tests |
| The largest game, the most timeouts and the longest log, on the built program | test/largest_games.py |

// Why a command was refused. The client gets "error" and the case's name.
pub type Refusal =
  | unknown_command    // The line's first word isn't a command.
  | bad_arguments      // An argument is missing, extra, malformed or out of range.
  | bad_token          // The token isn't an operator's.
  | try_later          // Too many wrong tokens have come from this address.
  | not_operator       // The connection hasn't logged in.
  | real_clock         // Only a manual clock can be advanced.
  | no_game            // No game has been set up.
  | game_exists        // The last game hasn't been cleared or abandoned.
  | game_in_play       // A clock has been started, and the game isn't over.
  | already_thinking   // That team's clock is running already.
  | no_clock_running   // Neither team is thinking.
  | no_timeouts_left   // The team has used all that it's allowed.
  | between_ends       // No end is being played.
  | game_over          // The last end is over.
  | ends_remain        // The game can't be tied until its last end is over.
  | nothing_to_reopen  // An end is being played, or none has been.
  | no_such_stretch    // The game has no stretch with that number.
  | no_such_timeout    // No timeout has been called in this game.
  | already_charged    // The stretch or the timeout is charged to that team already.
  | still_running      // The running stretch has no stop to move.
  | negative_length    // The stretch would stop before it starts.
  | outside_end        // The stretch wouldn't lie wholly in its end.
  | overlap            // The stretch would overlap another, or a timeout.
  | game_full          // The game has reached a quota.

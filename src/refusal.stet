// Why a command was refused. The client gets "error" and the case's name.
pub type Refusal = unknown_command | bad_arguments | no_game | game_exists

// Why a command was refused. A refused command changes nothing, and only its sender is told.
pub table Refusal  | explanation: Str {
  bad_command      | "that isn't a command"
  gm_only          | "only the game master may do that"
  unknown_player   | "no player has that name"
  too_many_players | "there's no room for another player"
}

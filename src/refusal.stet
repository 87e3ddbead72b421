// Why a command was refused. A refused command changes nothing, and only its sender is told.
pub table Refusal | explanation: Str {
  bad_command     | "that isn't a command"
}

// Why a command was refused. A refused command changes nothing, and only its sender is told.
pub table Refusal    | explanation: Str {
  bad_command        | "that isn't a command"
  gm_only            | "only the game master may do that"
  unknown_player     | "no player has that name"
  too_many_players   | "there's no room for another player"
  unknown_creature   | "no creature has that name"
  name_taken         | "a creature already has that name"
  too_many_creatures | "there's no room for another creature"
  not_yours          | "you don't control that creature"
  no_creatures       | "there's no visible creature to take a turn"
  turn_in_progress   | "the current turn has to end first"
  not_its_turn       | "it isn't that creature's turn"
  action_pending     | "an action has to settle first"
  not_innermost      | "that isn't the innermost action"
  too_many_triggers  | "that creature has no room for another trigger"
  unknown_trigger    | "that creature has no reaction of that kind"
  not_offered        | "that reaction isn't on offer"
  window_open        | "a creature has yet to react or pass"
  not_a_reaction     | "that action interrupts nothing"
  already_hidden     | "that creature is already hidden"
  not_hidden         | "that creature isn't hidden"
  would_tell         | "it would show that it reacted to a hidden action, so wait or add anyway"
  not_placed         | "that creature has no square"
  bad_path           | "a path has to have from 1 to 100 steps"
  no_steps           | "that action has no steps left"
  steps_left         | "that walk has yet to reach its end"
  occupied           | "another creature stands on that square"
}

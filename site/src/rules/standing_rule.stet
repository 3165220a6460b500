// What a team does about a faulty feature without waiting to be told.

pub table Rule     | label: Str {
  ask_me           | "Ask me"
  wait_for_fix     | "Wait for the fix"
  save_frozen_time | "Save frozen time"
  always_roll_back | "Always roll back"
}

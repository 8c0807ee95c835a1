import system

// A command can't go on, for a reason that's already in the user's words.
pub data Refusal { reason: Text }

pub Refusal is Shown {
  fn text(self) -> LogLine { "{system.unquoted_line(@reason)}" }
}

// How the programs in this folder report that the pool broke a rule.

pub type BrokenRule { rule: Text }

BrokenRule is Shown {
  fn text(self) -> Text { "it's false that {@rule}" }
}

pub fn check(rule: Str, holds: Bool) {
  if not holds { fail BrokenRule { rule } }
}

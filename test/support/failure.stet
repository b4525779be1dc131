// How every program in checks/ fails: it logs the rule that was broken, and exits with 1.

pub type BrokenRule { rule: Text }

pub BrokenRule is Shown {
  fn text(self) -> Text { "this doesn't hold: {@rule}" }
}

pub fn confirm(rule: Str, holds: Bool) fails BrokenRule {
  if not holds { fail BrokenRule { rule } }
}

// How a script reports a broken rule, since only a test can use `expect`.

pub data Broken { rule: Text }

pub Broken is Shown {
  fn text(self) -> Text { "this didn't hold: {@rule}" }
}

pub fn ensure(holds: Bool, rule: Str) {
  if not holds { fail Broken { rule } }
}

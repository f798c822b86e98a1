// How the scripts here check an answer. This file has no main, so it isn't run as one.

pub type Unexpected { expectation: Text }

Unexpected is Shown {
  fn text(self) -> Text { "expected that {@expectation}" }
}

pub fn confirm(holds: Bool, expectation: Str) {
  if not holds { fail Unexpected { expectation } }
}

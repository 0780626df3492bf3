// What the scripts in test/ use in place of `expect`.

pub fn check(holds: Bool, what: Str) {
  if not holds { panic("wrong answer: {what}") }
}

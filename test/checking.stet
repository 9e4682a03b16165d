// Stops one of the scripts in this folder if a rule doesn't hold.

pub fn check(rule: Str, holds: Bool) {
  if not holds { panic("it's not true that {rule}") }
}

// A script is a program, so it can't use `expect`.
pub fn confirm(holds: Bool, what: Str) {
  if not holds { panic("wrong after {what}") }
}

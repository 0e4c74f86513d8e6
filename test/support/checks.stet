// Ends the script, and says which rule was broken, unless it holds.
pub fn insist(holds: Bool, rule: Literal) {
  if not holds { panic(rule) }
}

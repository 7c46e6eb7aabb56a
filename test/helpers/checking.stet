// For the programs in test/, which can't use `expect`.

// Ends the program unless something holds. `number` says where, such as at which gap or round.
pub fn check(holds: Bool, what: Str, number: Int) {
  if not holds { panic("{what} is wrong at {number}") }
}

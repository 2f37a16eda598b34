// Why no play could have led to a save, of a shift or of the game in it.

// `message` finishes the sentence "It holds".
pub table Flaw     | message: LogLine {
  seventh_customer | "a seventh customer"
  early_closing    | "a shift that closed before its sixth customer"
  unearned_tip     | "a tip from a customer who never left the chair"
  short_lock       | "a lock under 10 mm"
  late_day         | "a day after the last occasion"
  skipped_day      | "a day that the haircut never reached"
  miscounted_tries | "marks that don't match the haircuts tried"
}

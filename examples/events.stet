// Finds which events in a shop's log stand in for each other, and which go together.
import thesaurus { Counts, GroupSettings, Options, Thesaurus }

const sessions = """
  login browse cart pay_card receipt
  login search cart pay_wallet receipt
  login search cart pay_card receipt
  login browse cart pay_wallet receipt
  login help refund
  """

fn main() {
  var counts = Counts(window: 1)
  for session in sessions.lines() { counts.add(session.words().list()) }

  // This log is tiny, so it needs less than the default of 5 occurrences.
  book = Thesaurus(counts, Options { min_occurrences: 2 })

  for each in book.substitutes("pay_card") {
    Console.print("substitute: {each.token}, as both have {each.contexts[0].context}")
  }

  for each in book.companions("pay_card") {
    meeting = each.contexts[0]
    Console.print("companion: {meeting.context}, seen {meeting.evidence.times} times")
  }

  match book.odd_one_out(["pay_card", "search", "pay_wallet"]) {
    :odd(odd) => {
      reason = odd.contexts[0]
      Console.print("odd: {odd.token}, as it has {reason.outlier_has} of {reason.context}")
    }
    :tie(tokens) => Console.print("equally odd: {tokens.join(", ")}")
  }

  // Browsing and searching keep the same company too, but aren't the same thing.
  grouping = book.groups(GroupSettings { keep_apart: [["browse", "search"]] })
  for group in grouping.groups {
    Console.print("group: {group.members.join(", ")}, as all have {group.contexts[0].context}")
  }

  for token in ["pay_wallet", "search"] {
    Console.print("index {token} as {grouping.group_of(token)?.headword() else token}")
  }

  _ = book.substitutes("refund") catch lack { Console.print("{lack}") }
}

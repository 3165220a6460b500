// The bank's services, each run by one team, and the journeys that cross them.

// A journey meets its services in this order.
pub table Service | label: Str | job: Str {
  gateway         | "Gateway"  | "Lets every request in"
  identity        | "Identity" | "Checks who the customer is"
  payments        | "Payments" | "Sends money"
  cards           | "Cards"    | "Issues and controls cards"
  fraud           | "Fraud"    | "Scores the risk"
  ledger          | "Ledger"   | "Keeps the balances"
}

pub table Journey | label: Str {
  sign_in         | "Sign-ins"
  payment         | "Payments"
  card_request    | "Card requests"
}

pub table crosses(journey: Journey, service: Service) -> Bool {
  _                         | :gateway or :fraud => true
  :sign_in or :payment      | :identity          => true
  :payment                  | :payments          => true
  :card_request             | :cards             => true
  :payment or :card_request | :ledger            => true
  _                         | _                  => false
}

// The features that each team will build, in order. Whether one is faulty depends only on the seed
// and its place in that order, so it's just as faulty whenever it's released.
import random
import ../rules/services { Service }

pub table Risk | label: Str  | fault_percent: Int {
  low          | "Low risk"  | 3
  medium       | "Some risk" | 8
  high         | "High risk" | 20
}

// What a faulty feature does, and how long its team needs to put it right.
pub data Flaw { per_million: Size, hours_to_fix: Int } where hours_to_fix > 0

// `number` is the feature's place in its team's roadmap. `wear` is what it adds to its service's
// everyday failures per million. For a feature that tidies things up, that's negative.
pub data Feature { number: Int, title: Text, risk: Risk, wear: Int, flaw: Flaw? }

table ideas(service: Service) -> [Str] {
  :gateway  => ["Faster app start", "Partner API", "Offline mode", "Live chat", "Regional routing", "Smaller downloads", "Open banking links", "Home screen widget", "Push receipts"]
  :identity => ["Passkeys", "Face check", "Trusted devices", "Joint accounts", "Magic links", "Teen accounts", "Quick recovery", "Profile switcher", "Address lookup"]
  :payments => ["Split the bill", "Pay by link", "Scheduled rent", "Euro transfers", "Payee check", "QR payments", "Request money", "Bulk payroll", "Undo a payment"]
  :cards    => ["Virtual cards", "Spending limits", "Travel mode", "Tap to activate", "Cashback", "Custom designs", "One-use numbers", "Gambling block", "PIN reminder"]
  :fraud    => ["Scam warnings", "Location signals", "Mule detection", "Call checker", "Typing rhythm", "Fewer false alarms", "Merchant scores", "Trusted contacts", "Instant disputes"]
  :ledger   => ["Savings pots", "Round-ups", "Daily interest", "Live statements", "Shared tabs", "Early payday", "Tax export", "Multi-currency", "Spending trends"]
}

// A team's feature with this number, counting from 0.
pub fn feature(seed: Int, service: Service, number: Int) -> Feature {
  claim result.number == number

  // The weather has the streams that are numbered by the hour, and these are far above them.
  var dice = random.stream(seed, (Int(service) + 1) * 1_000_000 + number)
  risk = Risk.all[dice.below(Risk.all.size)]
  wear = dice.between(-20, 50)
  flaw = Flaw { per_million: Size(dice.between(10_000, 55_000)), hours_to_fix: dice.between(4, 12) }
  is_faulty = dice.below(100) < risk.fault_percent
  Feature {
    number,
    title: title(service, number),
    risk,
    wear,
    flaw: if is_faulty { flaw } else { none },
  }
}

fn title(service: Service, number: Int) -> Text {
  names = ideas(service)
  (name, version) = (names[number % names.size], number / names.size + 1)
  if version == 1 { name } else { "{name} v{version}" }
}

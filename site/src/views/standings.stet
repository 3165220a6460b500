// The lead's quarter beside its rivals', as rows to draw.
import ../rules/allowance { Target }
import ../world/quarter { Quarter }
import ../world/score { Score }

pub type Policy = yours | opening | every_team(Target)

pub data Standing { key policy: Policy, score: Score }

pub fn Policy.label(self) -> Text {
  match self {
    :yours => "You"
    :opening => "Left alone"
    :every_team(target) => "All at {target.label}"
  }
}

// The lead's own standing comes first, and the single targets run from loose to strict.
pub fn standings(quarter: Quarter) -> List<Standing> {
  var all: List<Standing> = [Standing { policy: :yours, score: score.of_bank(quarter.bank.books) }]
  for rival in quarter.rivals {
    policy: Policy = if rival.target is some(target) { :every_team(target) } else { :opening }
    all.push(Standing { policy, score: score.of_bank(rival.bank.books) })
  }

  all
}

// How the lead has done, against a bank in which she changed nothing.
pub fn verdict(yours: Score, untouched: Score) -> Text {
  (features, customers) =
    (yours.shipped - untouched.shipped, yours.disappointed - untouched.disappointed)
  if features == 0 and customers == 0 { return "You're level with the one that's left alone." }

  shipped = difference(features, "feature", "features")
  disappointed = difference(customers, "customer", "customers")
  "Against the one that's left alone, you shipped {shipped} and disappointed {disappointed}."
}

fn difference(count: Int, one: Str, many: Str) -> Text {
  if count == 0 { return "as many {many}" }
  "{count.abs().with_commas()} {if count > 0 { "more" } else { "fewer" }} {if count.abs() == 1 { one } else { many }}"
}

test "the verdict says which way each figure went" {
  untouched = Score { shipped: 10, disappointed: 5000, hours_frozen: 0 }
  expect verdict(untouched, untouched).starts_with("You're level")
  expect verdict(Score { ..untouched, shipped: 9, disappointed: 6200 }, untouched)
    .ends_with("you shipped 1 fewer feature and disappointed 1,200 more customers.")
  expect verdict(Score { ..untouched, disappointed: 4998 }, untouched)
    .ends_with("you shipped as many features and disappointed 2 fewer customers.")
}

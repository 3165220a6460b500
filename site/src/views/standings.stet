// The lead's score beside those of the copies.
import ../rules/allowance { Target }
import ../world/quarter { Quarter }
import ../world/score { Score }

// `all_at` has the copies with a single target, from loose to strict.
pub data Standings { yours: Score, left_alone: Score, all_at: List<(Target, Score)> }

pub fn Standings.new(quarter: Quarter) -> Standings {
  Standings {
    yours: score.of_bank(quarter.bank.books),
    left_alone: score.of_bank(quarter.copy_for(:left_alone).books),
    all_at: Target.all.map(
      target => (target, score.of_bank(quarter.copy_for(:all_at(target)).books))
    ),
  }
}

pub fn Standings.scores(self) -> List<Score> { [@yours, @left_alone] + @all_at.map(it => it.1) }

// How the lead has done, against the copy that's left alone.
pub fn verdict(yours: Score, left_alone: Score) -> Text {
  (features, customers) =
    (yours.shipped - left_alone.shipped, yours.disappointed - left_alone.disappointed)
  if features == 0 and customers == 0 { return "You're level with the one that's left alone." }

  shipped = difference(features, "feature", "features")
  disappointed = difference(customers, "customer", "customers")
  "Against the one that's left alone, you shipped {shipped} and disappointed {disappointed}."
}

fn difference(count: Int, one: Str, many: Str) -> Text {
  if count == 0 { return "as many {many}" }
  "{count.abs().with_commas()} {if count > 0 { "more" } else { "fewer" }} {if count.abs() == 1 { one } else { many }}"
}

test "the verdict says which way each figure went" {
  left_alone = Score { shipped: 10, disappointed: 5000, hours_frozen: 0 }
  expect verdict(left_alone, left_alone).starts_with("You're level")
  expect verdict(Score { ..left_alone, shipped: 9, disappointed: 6200 }, left_alone)
    .ends_with("you shipped 1 fewer feature and disappointed 1,200 more customers.")
  expect verdict(Score { ..left_alone, disappointed: 4998 }, left_alone)
    .ends_with("you shipped as many features and disappointed 2 fewer customers.")
}

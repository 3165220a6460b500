// A team's standing: its account, its target, and the one gate that its releases go through.
import ./account { Account, failures_in, requests_in }
import ./allowance { Tally, Target }

// A feature is the risky kind of release. The others are all repairs.
pub table Kind | label: Str {
  feature      | "Feature"
  fix          | "Fix"
  hardening    | "Hardening"
  rollback     | "Rollback"
}

// `hour` is how many hours the team's account held when the release went out.
pub data Release { hour: Size, kind: Kind, title: Text }

pub type Team {
  pub readonly target: Target,
  pub readonly account: Account = Account(),
  pub readonly releases: List<Release> = [],
  // For each hour in the account, whether the team was frozen during it.
  pub readonly was_frozen: List<Bool> = [],
}
  claim @was_frozen.size == @account.hours.size
  // Whatever is done to a team that's over its allowance, it releases no feature. Nor can one slip
  // out in the same step as the failures that freeze it.
  claim every method {
    if (old self).is_frozen() or @is_frozen() {
      @count_of(:feature) == (old self).count_of(:feature)
    }
  }

pub fn Team.new(target: Target) -> Team {
  claim result.target == target and result.account.hours.is_empty() and result.releases.is_empty()

  Team { target }
}

// A freeze is never stored, so it can't fall out of step with the account or the target.
pub fn Team.is_frozen(self) -> Bool {
  spec month = @account.hours[max(0, @account.hours.size - 720)..]
  claim result == (failures_in(month) * 10_000 > requests_in(month) * @target.failures_per_10k)

  @account.month().is_over(@target)
}

pub fn Team.count_of(self, kind: Kind) -> Size { @releases.count(release => release.kind == kind) }

pub fn Team.record(edit self, hour: Tally) {
  claim @account.hours == old @account.hours + [hour]
  claim @was_frozen == old @was_frozen + [(old self).is_frozen()]
  claim @target == old @target and @releases == old @releases

  @was_frozen.push(@is_frozen())
  @account.record(hour)
}

// The new target is applied to the whole rolling month at once.
pub fn Team.set_target(edit self, target: Target) {
  claim identical(self, Team { ..old self, target })

  @target = target
}

// Returns false, and changes nothing, if the release is refused.
pub fn Team.release(edit self, kind: Kind, title: Str) -> Bool {
  spec month = old @account.hours[max(0, old @account.hours.size - 720)..]
  spec is_over = month.sum(hour => hour.failures) * 10_000
    > month.sum(hour => hour.requests) * old @target.failures_per_10k
  claim result == (kind != :feature or not is_over)
  claim if result {
    @releases == old @releases + [Release { hour: @account.hours.size, kind, title }]
  } else {
    identical(self, old self)
  }

  claim identical(self, Team { ..old self, releases: @releases })

  if kind == :feature and @is_frozen() { return false }
  @releases.push(Release { hour: @account.hours.size, kind, title })
  true
}

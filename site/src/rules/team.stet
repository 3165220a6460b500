// A team's standing: its account, its target, and the one gate that its releases go through.
import ./account { Account, failures_in, is_sum, requests_in }
import ./allowance { Tally, Target }

// An undo puts back a feature that was rolled back, so it's no more a repair than a new one is.
pub table Kind | label: Str  | is_repair: Bool {
  feature      | "Feature"   | false
  fix          | "Fix"       | true
  hardening    | "Hardening" | true
  rollback     | "Rollback"  | true
  undo         | "Undo"      | false
}

// `hour` is how many hours the team's account held when the release went out, and `target` is the
// one that it went out under.
pub data Release { hour: Size, kind: Kind, title: Text, target: Target }

const hours_bound = 7 * 24
const usual_hours = 7 * 24

// Because of this feature, a team can't have a target stricter than `target` before `until`.
pub data Bond { feature: Text, target: Target, until: Int }

pub type Team {
  pub readonly target: Target,
  pub readonly account: Account = Account(),
  // The account's last 168 hours in which the team had no fault or outage, however far back they
  // are. They make its usual rate.
  pub readonly fault_free: Deque<Tally> = Deque(),
  pub readonly releases: List<Release> = [],
  // For each hour in the account, whether the team was frozen during it.
  pub readonly was_frozen: List<Bool> = [],
  // For each hour in the account, the target that it passed under.
  pub readonly past_targets: List<Target> = [],
}
  claim @was_frozen.size == @account.hours.size and @past_targets.size == @account.hours.size
  claim @fault_free.size <= 168
  claim every release in @releases { release.hour <= @account.hours.size }
  // Nothing lets a team spend an hour under one target, release a feature under a looser one, and
  // come back from that within seven days of the hour.
  claim not is_barred(self, @target)
  // The latest feature binds at least as tightly as any before it, and for as long.
  claim every later, newer in @releases {
    every earlier in 0..later {
      older = @releases[earlier]
      older.hour <= newer.hour
        and if binds(self, older) { not newer.target.is_stricter_than(older.target) }
    }
  }
  // Whatever is done to a team that's over its allowance, it releases no feature and puts none
  // back. Nor can one slip out in the same step as the failures that freeze it.
  claim every method {
    if (old self).is_frozen() or @is_frozen() {
      @count_of(:feature) == (old self).count_of(:feature)
        and @count_of(:undo) == (old self).count_of(:undo)
    }
  }

// Whether this is a feature that went out, or was put back, after one of the last 168 hours, which
// passed under a stricter target.
spec fn binds(team: Team, release: Release) -> Bool {
  release.kind is :feature | :undo and any hour, target in team.past_targets {
    team.past_targets.size - 168 <= hour < release.hour and target.is_stricter_than(release.target)
  }
}

// Whether this target is stricter than that of any feature that binds the team.
pub spec fn is_barred(team: Team, target: Target) -> Bool {
  any release in team.releases {
    binds(team, release) and target.is_stricter_than(release.target)
  }
}

// Whether every hour so far has passed under the target that the team has now.
pub spec fn has_kept_target(team: Team) -> Bool {
  every target in team.past_targets { target == team.target }
}

// Whether the latest hour has joined `fault_free`, or been left out if it had a fault.
pub spec fn updates_fault_free(was: Team, now: Team, had_fault: Bool) -> Bool {
  hour = now.account.hours.last() else return false
  joined = was.fault_free.into_list() + [hour]
  if had_fault {
    now.fault_free == was.fault_free
  } else {
    now.fault_free.into_list() == joined[max(0, joined.size - 168)..]
  }
}

pub fn Team.new(target: Target) -> Team {
  claim result.target == target and result.account.hours.is_empty() and result.releases.is_empty()
  claim result.fault_free.is_empty()

  Team { target }
}

// A freeze is never stored, so it can't fall out of step with the account or the target.
pub fn Team.is_frozen(self) -> Bool {
  spec month = @account.hours[max(0, @account.hours.size - 720)..]
  claim result == (failures_in(month) * 10_000 > requests_in(month) * @target.failures_per_10k)

  @account.month().is_over(@target)
}

// How often its requests fail when nothing is wrong.
pub fn Team.usual_rate(self) -> Tally {
  claim is_sum(result, @fault_free.into_list())

  var total = Tally {}
  for hour in @fault_free { total = total.plus(hour) }
  total
}

// Like a freeze, a bond is never stored. It's worked out from what happened.
pub fn Team.bond(self) -> Bond? {
  claim every target: Target {
    is_barred(self, target) == (result is some(bond) and target.is_stricter_than(bond.target))
  }

  // It ends 168 hours after the last stricter hour did.
  claim if result is some(bond) {
    any release in @releases {
      release.kind is :feature | :undo
        and (release.title, release.target) == (bond.feature, bond.target)
        and 0 <= bond.until - 169 < release.hour
        and every hour in bond.until - 169..release.hour {
          @past_targets[hour].is_stricter_than(bond.target) == (hour == bond.until - 169)
        }
    }
  }

  feature = try @releases.last_where(release => not release.kind.is_repair)
  for hour in reverse max(0, @past_targets.size - hours_bound)..feature.hour {
    if @past_targets[hour].is_stricter_than(feature.target) {
      return Bond { feature: feature.title, target: feature.target, until: hour + 1 + hours_bound }
    }
  }

  none
}

pub fn Team.may_have(self, target: Target) -> Bool {
  claim result == not is_barred(self, target)

  // Loosening is always allowed.
  claim result or target.is_stricter_than(@target)

  bond = @bond() else return true
  not target.is_stricter_than(bond.target)
}

pub fn Team.count_of(self, kind: Kind) -> Size { @releases.count(release => release.kind == kind) }

// `had_fault` is whether the team had a fault or an outage in this hour, known or not.
pub fn Team.record(edit self, hour: Tally, had_fault: Bool) {
  claim @account.hours == old @account.hours + [hour]
  claim updates_fault_free(old self, self, had_fault)
  claim @was_frozen == old @was_frozen + [(old self).is_frozen()]
  claim @past_targets == old @past_targets + [@target]
  claim @target == old @target and @releases == old @releases

  @was_frozen.push(@is_frozen())
  @past_targets.push(@target)
  @account.record(hour)
  if had_fault { return }

  if @fault_free.size == usual_hours { @fault_free.pop_front() }
  @fault_free.push_back(hour)
}

// The new target is applied to the whole rolling month at once. Returns false, and changes
// nothing, if the team is bound to a looser one.
pub fn Team.set_target(edit self, target: Target) -> Bool {
  claim result == not is_barred(old self, target)
  claim if result {
    identical(self, Team { ..old self, target })
  } else {
    identical(self, old self)
  }

  if not @may_have(target) { return false }
  @target = target
  true
}

// Returns false, and changes nothing, if the release is refused.
pub fn Team.release(edit self, kind: Kind, title: Str) -> Bool {
  spec month = old @account.hours[max(0, old @account.hours.size - 720)..]
  spec is_over = month.sum(hour => hour.failures) * 10_000
    > month.sum(hour => hour.requests) * old @target.failures_per_10k
  claim result == (kind is :fix | :hardening | :rollback or not is_over)
  claim if result {
    @releases
      == old @releases + [Release { hour: @account.hours.size, kind, title, target: @target }]
  } else {
    identical(self, old self)
  }

  claim identical(self, Team { ..old self, releases: @releases })

  if not kind.is_repair and @is_frozen() { return false }
  @releases.push(Release { hour: @account.hours.size, kind, title, target: @target })
  true
}

// The people behind a service: what they're building, and what's wrong with it. They can release
// only by asking the books, and a release that's refused has no effect. How they roll a feature
// back, and undo that, is in rollback.stet.
import ../rules/books { Books, keeps_the_rest }
import ../rules/hardening { best_everyday_rate, hours_per_hardening }
import ../rules/plans { KnownFault, Plans }
import ../rules/services { Service }
import ../rules/team { Release }
import ./calendar
import ./roadmap { Feature }

part rollback

pub const hours_per_feature = 54
pub const most_waiting = 3

// These are in failures per million requests.
const first_everyday_rate = 260
pub const outage_rate = 150_000
pub const outage_hours = 4

const hardening_jobs: List<Text> = [
  "Retry timeouts", "Plug a memory leak", "Add spare capacity", "Tune slow queries",
  "Remove dead code", "Test the failover",
]

// `feature` is the release that caused it. An outage has none, and can't be rolled back.
pub data Fault { feature: Feature?, per_million: Size, began: Int, fixed_at: Int }

// Nobody knows of a fault until it has been failing requests for an hour.
pub fn Fault.is_known(self, now: Int) -> Bool { @began < now }

pub fn Fault.as_known(self, now: Int) -> KnownFault {
  KnownFault { per_million: @per_million, fixed_in: Size(@fixed_at - now) }
}

pub type Crew {
  pub readonly seed: Int,
  pub readonly service: Service,
  pub readonly faults: List<Fault> = [],
  // The features that are built and not yet released, oldest first.
  pub readonly waiting: List<Feature> = [],
  // The rollbacks that haven't been undone, oldest first.
  pub readonly rollbacks: List<Rollback> = [],
  // When the offer runs out for each feature that has ever been rolled back, by its number. It's
  // kept here and not in the rollback, since it outlives an undo.
  offer_ends: Map<Int, Int> = Map(),
  everyday_rate: Int = first_everyday_rate,
  features_built: Int = 0,
  feature_hours: Int = 0,
  hardening_hours: Size = 0,
}
  claim @everyday_rate >= best_everyday_rate
  claim @waiting.size <= most_waiting and @waiting.size <= @features_built
  // The queue is the next stretch of the roadmap, so no feature is skipped or rejoins it.
  claim every place, feature in @waiting {
    feature == roadmap.feature(@seed, @service, @features_built - @waiting.size + place)
  }
  claim every place, feature in @waiting { feature.number == features_out(self) + place }

  // Every fault that's in service or rolled back is its own feature's.
  claim every fault in @faults { is_own_fault(self, fault) }
  claim every rollback in @rollbacks { is_own_fault(self, rollback.fault) }

  // No feature is in service twice, rolled back twice over, or both at once.
  claim every later, fault in @faults {
    every earlier in 0..later { are_apart(@faults[earlier], fault) }
  }
  claim every later, rollback in @rollbacks {
    every earlier in 0..later { are_apart(@rollbacks[earlier].fault, rollback.fault) }
  }
  claim every rollback in @rollbacks {
    every fault in @faults { are_apart(rollback.fault, fault) }
  }

  // A feature has one offer. Its first rollback makes it, and nothing ever moves its end.
  claim every rollback in @rollbacks { end_of_offer(self, rollback) is not none }
  claim every method {
    every number, end in old @offer_ends { @offer_ends.get(number) == end }
  }
  claim every method except [roll_back] { identical(@offer_ends, old @offer_ends) }

  // No offer outlasts the quarter, after which no order is carried out.
  claim every _, end in @offer_ends { end <= calendar.quarter_end }

  claim every method { @seed == old @seed and @service == old @service }
  claim every method except [release_feature, undo_rollback, work] {
    has_only_repairs(old self, self)
  }

// How many features have left the queue for the service.
pub spec fn features_out(crew: Crew) -> Int { crew.features_built - crew.waiting.size }

// How many of those are in service now, since each rollback is of a different one of them.
pub spec fn features_in_service(crew: Crew) -> Int { features_out(crew) - crew.rollbacks.size }

// Whether this is an outage, or the flaw of a feature that has left this crew's queue.
spec fn is_own_fault(crew: Crew, fault: Fault) -> Bool {
  if fault.feature is some(feature) {
    0 <= feature.number < features_out(crew) and feature.flaw?.per_million == fault.per_million
  }
}

// Whether two faults aren't the same feature's.
spec fn are_apart(one: Fault, other: Fault) -> Bool {
  one.feature is none or one.feature?.number != other.feature?.number
}

// Whether no feature reached the service: the queue lost nothing, nothing was put back, and the
// service gained no wear and no faulty feature. This looks at the service itself, and not at what a
// release was called.
pub spec fn has_only_repairs(was: Crew, now: Crew) -> Bool {
  features_out(now) == features_out(was)
    and now.waiting.starts_with(was.waiting)
    and now.rollbacks.starts_with(was.rollbacks)
    and now.everyday_rate <= was.everyday_rate
    and every fault in now.faults { fault.feature is none or was.faults.has(fault) }
}

// Whether the books tell the truth about what a crew did. Each feature that it let out, rolled back
// or put back is booked as that, and it changed nothing there but its own team's releases.
pub spec fn is_booked(was: Crew, now: Crew, old_books: Books, books: Books) -> Bool {
  (old_team, team) = (old_books.team(was.service), books.team(was.service))
  features = team.count_of(:feature) - old_team.count_of(:feature)
  rollbacks = team.count_of(:rollback) - old_team.count_of(:rollback)
  undos = team.count_of(:undo) - old_team.count_of(:undo)
  features == features_out(now) - features_out(was)
    and rollbacks - undos == now.rollbacks.size - was.rollbacks.size
    and if features == 0 and undos == 0 {
      has_only_repairs(was, now)
    } else {
      not old_team.is_frozen()
    }
    and keeps_the_rest(old_books, books, was.service)
    and team.target == old_team.target
}

pub fn Crew.new(seed: Int, service: Service) -> Crew {
  claim result.seed == seed and result.service == service and features_out(result) == 0
  claim result.rollbacks.is_empty() and result.offer_ends.is_empty()

  Crew { seed, service }
}

// The failures per million requests that the service has now.
pub fn Crew.failure_rate(self) -> Int { @everyday_rate + @faults.sum(fault => fault.per_million) }

// What the forecast may know, which is nothing of a fault that hasn't come to light.
pub fn Crew.plans(self, now: Int) -> Plans {
  spec known = @faults.filter(fault => fault.began < now)
  claim result.hours_hardened == @hardening_hours and result.faults.size == known.size
  claim every i, fault in result.faults {
    fault.per_million == known[i].per_million and now + fault.fixed_in == known[i].fixed_at
  }

  plans_with(@faults, @hardening_hours, now)
}

// The same without the fault that a rollback would end, or none if there's nothing to roll back.
pub fn Crew.plans_after_rollback(self, now: Int) -> Plans? {
  position = try @next_to_roll_back(now)
  plans_with(@faults[..position] + @faults[position + 1..], @hardening_hours, now)
}

fn plans_with(faults: [Fault], hours_hardened: Size, now: Int) -> Plans {
  known = faults.filter(fault => fault.is_known(now))
  Plans { faults: known.map(fault => fault.as_known(now)), hours_hardened }
}

// The feature that's being built is 0 ahead.
pub fn Crew.unbuilt_feature(self, ahead: Int) -> Feature {
  roadmap.feature(@seed, @service, @features_built + ahead)
}

pub fn Crew.percent_built(self) -> Int { @feature_hours * 100 / hours_per_feature }

pub fn Crew.has_outage(self) -> Bool { @faults.any(fault => fault.feature is none) }

// An hour's work. A fault stops everything else. A frozen team hardens its service, and has half
// of its time left for features.
pub fn Crew.work(edit self, edit books: Books) {
  claim is_booked(old self, self, old books, books)

  // A freeze never holds up a fix, and a fault doesn't end before its fix is due.
  claim every fault in @faults { fault.fixed_at > books.now() }
  claim every fault in old @faults { fault.fixed_at <= books.now() or @faults.has(fault) }

  // Hardening is what a freeze buys, so a free team does none.
  claim books.team(@service).is_frozen()
    or books.team(@service).count_of(:hardening) == (old books).team(@service).count_of(:hardening)

  // Only the lead or a standing rule rolls back, and only the lead undoes that.
  claim books.team(@service).count_of(:rollback) == (old books).team(@service).count_of(:rollback)
  claim @rollbacks == old @rollbacks

  @release_fixes(edit books)
  if not @faults.is_empty() { return }

  now = books.now()
  is_frozen = books.team(@service).is_frozen()
  if is_frozen { @harden(edit books) }
  if not is_frozen or now % 2 == 0 { @build() }
  if is_release_slot(@service, now) { _ = @release_feature(edit books) }
}

// Each team has an hour of its own on weekdays, from 10:00 to 15:00.
fn is_release_slot(service: Service, hour: Int) -> Bool {
  not calendar.is_weekend(hour) and hour % 24 == 10 + Int(service)
}

fn Crew.release_fixes(edit self, edit books: Books) {
  while @faults.find_where(fault => fault.fixed_at <= books.now()) is some(position) {
    title = @faults[position].feature?.title else "Outage"
    if not books.release(@service, :fix, title) { return }
    _ = @faults.remove(position)
  }
}

fn Crew.harden(edit self, edit books: Books) {
  @hardening_hours += 1
  if @hardening_hours < hours_per_hardening { return }

  number = books.team(@service).count_of(:hardening) + Int(@service)
  if books.release(@service, :hardening, hardening_jobs[number % hardening_jobs.size]) {
    @hardening_hours = 0
    @everyday_rate = hardening.after_job(@everyday_rate, best_everyday_rate)
  }
}

fn Crew.build(edit self) {
  if @waiting.size >= most_waiting { return }

  @feature_hours += 1
  if @feature_hours == hours_per_feature {
    @waiting.push(@unbuilt_feature(0))
    @features_built += 1
    @feature_hours = 0
  }
}

// Releases the feature that has waited longest. Returns false if there's none, or if it's refused.
pub fn Crew.release_feature(edit self, edit books: Books) -> Bool {
  claim is_booked(old self, self, old books, books)

  // A frozen team's service doesn't get the feature behind the books' back.
  claim if (old books).team(old @service).is_frozen() { not result and identical(self, old self) }
  claim result == not ((old books).team(@service).is_frozen() or (old @waiting).is_empty())
  claim if result {
    @waiting == old @waiting[1..]
      and @rollbacks == old @rollbacks
      and books.team(@service).releases
        == (old books).team(@service).releases + [
          Release {
            hour: books.now(),
            kind: :feature,
            title: old @waiting[0].title,
            target: books.team(@service).target,
          },
        ]
  } else {
    identical(self, old self) and identical(books, old books)
  }

  if @waiting.is_empty() or not books.release(@service, :feature, @waiting[0].title) {
    return false
  }

  feature = @waiting.remove(0)
  @everyday_rate = max(@everyday_rate + feature.wear, best_everyday_rate)
  if feature.flaw is some(flaw) {
    @faults.push(new_fault(feature, flaw.per_million, books.now(), flaw.hours_to_fix))
  }

  true
}

// Returns false if the service is already having one.
pub fn Crew.start_outage(edit self, now: Int) -> Bool {
  claim result == not (old self).has_outage() and @has_outage()
  claim result or identical(self, old self)

  if @has_outage() { return false }

  @faults.push(new_fault(none, outage_rate, now, outage_hours))
  true
}

fn new_fault(take feature: Feature?, per_million: Size, now: Int, hours: Int) -> Fault {
  Fault { feature, per_million, began: now, fixed_at: now + hours }
}

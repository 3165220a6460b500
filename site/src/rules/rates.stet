// How often a service is expected to fail in each of the coming hours.
import ./account { hours_in_month }
import ./allowance { Tally }
import ./crossing { million }

pub const hours_per_hardening = 72

// This is in failures per million requests. Nothing brings an everyday rate below it.
pub const best_everyday_rate = 40

// A fault that has come to light, whose fix is due in `fixed_in` hours.
pub data KnownFault { per_million: Size, fixed_in: Size }

// What's known now of a crew's coming hours. `hours_hardened` is its work on the next hardening
// job.
pub data Plans { faults: List<KnownFault> = [], hours_hardened: Size = 0 }
  where hours_hardened < hours_per_hardening

// In the hour that begins n hours from now, `parts[n]` of every `whole` requests fail.
pub data Rates { parts: List<Size>, whole: Int } where parts.size >= hours_in_month and whole > 0

// A month in which requests go on failing as often as they did in `rate`.
pub fn steady(rate: Tally) -> Rates {
  claim result.whole == max(rate.requests, 1) and result.parts.size == 720
  claim every part in result.parts { part == rate.failures }

  Rates { parts: List.filled(hours_in_month, rate.failures), whole: max(rate.requests, 1) }
}

// The hours until the last fix is due.
pub fn Plans.last_fix(self) -> Size {
  claim every fault in @faults { fault.fixed_in <= result }
  claim result == 0 or any fault in @faults { fault.fixed_in == result }

  @faults.max_by(fault => fault.fixed_in)?.fixed_in else 0
}

// The failures per million that the faults add to the hour that begins this many hours from now.
spec fn added_by(faults: [KnownFault], ahead: Int) -> Int {
  faults.filter(fault => ahead < fault.fixed_in).sum(fault => fault.per_million)
}

// How many hardening jobs are out this many hours from now. The crew puts in an hour's work as each
// hour ends, from its last fix and until its thaw.
spec fn jobs_out(plans: Plans, thaw: Int, ahead: Int) -> Int {
  (first, last) = (max(plans.last_fix(), 1), min(ahead, thaw - 1))
  (plans.hours_hardened + max(last - first + 1, 0)) / 72
}

// Each job takes a fifth off a rate, down to `floor`, and leaves alone one that's there already.
spec fn after_jobs(rate: Int, floor: Int, jobs: Int) -> Int {
  if jobs <= 0 { return rate }

  before = after_jobs(rate, floor, jobs - 1)
  if before <= floor { before } else { max(before * 4 / 5, floor) }
}

// How often requests fail in the hour that begins this many hours from now, in `planned`'s parts.
pub spec fn part_in(usual: Tally, plans: Plans, thaw: Int, ahead: Int) -> Int {
  sample = max(usual.requests, 1)
  after_jobs(usual.failures * 1_000_000, 40 * sample, jobs_out(plans, thaw, ahead))
    + added_by(plans.faults, ahead) * sample
}

// The rates up to a month after the last fix, for a team that's free in `thaw` hours. The parts are
// so fine that the usual rate and a rate per million are both whole numbers of them.
pub fn planned(usual: Tally, plans: Plans, thaw: Int) -> Rates {
  spec sample = max(usual.requests, 1)
  claim result.whole == sample * 1_000_000 and result.parts.size == plans.last_fix() + 720
  claim every ahead, part in result.parts { part == part_in(usual, plans, thaw, ahead) }

  // Once the faults are fixed, no hour is worse than a usual one.
  claim every part in result.parts[plans.last_fix()..] { part <= usual.failures * 1_000_000 }

  (sample_size, last_fix) = (max(usual.requests, 1), plans.last_fix())
  var parts = List<Size>(), everyday = usual.failures * million, worked = Int(plans.hours_hardened)
  for ahead in 0..last_fix + hours_in_month {
    invariant worked == plans.hours_hardened + max(min(ahead, thaw) - max(last_fix, 1), 0)
    invariant everyday == after_jobs(usual.failures * 1_000_000, 40 * sample, worked / 72)
    invariant every hour, part in parts { part == part_in(usual, plans, thaw, hour) }

    if max(last_fix, 1) <= ahead < thaw {
      worked += 1
      if worked % hours_per_hardening == 0 {
        everyday = min(everyday, max(everyday * 4 / 5, best_everyday_rate * sample_size))
      }
    }

    added =
      plans.faults.sum(fault => if ahead < fault.fixed_in { Int(fault.per_million) } else { 0 })
    parts.push(Size(everyday + added * sample_size))
  }

  Rates { parts, whole: sample_size * million }
}

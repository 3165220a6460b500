// How often a service is expected to fail in each of the coming hours.
import ./allowance { Tally }
import ./crossing { million }

pub const hours_per_hardening = 72

// This is in failures per million requests. Nothing brings an everyday rate below it.
pub const best_everyday_rate = 40

// A fault that has come to light, whose fix is due in `fixed_in` hours.
pub data KnownFault { per_million: Size, fixed_in: Size }

// What's known now of a crew's coming hours. `hours_hardened` is its work on the next hardening
// job.
pub data Plans { faults: List<KnownFault> = [], hours_hardened: Size = 0 }
  where hours_hardened < hours_per_hardening

// The hours until the last fix is due.
pub fn Plans.last_fix(self) -> Size {
  claim every fault in @faults { fault.fixed_in <= result }
  claim result == 0 or any fault in @faults { fault.fixed_in == result }

  @faults.max_by(fault => fault.fixed_in)?.fixed_in else 0
}

// The failures per million that the faults add to the hour that begins this many hours from now.
spec fn added_by(faults: [KnownFault], ahead: Int) -> Int {
  faults.filter(fault => ahead < fault.fixed_in).sum(fault => fault.per_million)
}

// Each job takes a fifth off a rate, down to `floor`, and leaves alone one that's there already.
spec fn after_jobs(rate: Int, floor: Int, jobs: Int) -> Int {
  claim if rate >= 0 and floor >= 0 { 0 <= result <= rate }

  if jobs <= 0 { return rate }

  before = after_jobs(rate, floor, jobs - 1)
  if before <= floor { before } else { max(before * 4 / 5, floor) }
}

// A rate is a number of parts of this whole. They're so fine that the usual rate and a rate per
// million are both whole numbers of them.
pub fn whole(usual: Tally) -> Int {
  claim result == max(usual.requests, 1) * 1_000_000

  max(usual.requests, 1) * million
}

pub spec fn part_in(usual: Tally, plans: Plans, worked: Int, ahead: Int) -> Int {
  sample = max(usual.requests, 1)
  after_jobs(usual.failures * 1_000_000, 40 * sample, (plans.hours_hardened + worked) / 72)
    + added_by(plans.faults, ahead) * sample
}

// The parts that fail in the hour that begins `ahead` hours from now, if the crew has put in
// `worked` more hours of hardening by then.
pub fn planned(usual: Tally, plans: Plans, worked: Size, ahead: Int) -> Size {
  claim result == part_in(usual, plans, worked, ahead)

  sample = max(usual.requests, 1)
  var everyday = usual.failures * million
  for jobs in 0..(plans.hours_hardened + worked) / hours_per_hardening {
    invariant everyday == after_jobs(usual.failures * 1_000_000, 40 * sample, jobs)

    everyday = min(everyday, max(everyday * 4 / 5, best_everyday_rate * sample))
  }

  added = plans.faults.sum(fault => if ahead < fault.fixed_in { Int(fault.per_million) } else { 0 })
  Size(everyday + added * sample)
}

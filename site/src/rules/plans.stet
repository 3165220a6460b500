// What's known of a crew's coming hours, and how often that has its service failing in each.
import ./allowance { Tally }
import ./crossing { million }
import ./hardening { best_everyday_rate, hours_per_hardening }

// A fault that has come to light, whose fix is due in `fixed_in` hours.
pub data KnownFault { per_million: Size, fixed_in: Size }

// The faults that a crew is to fix, and the work that it has done on its next hardening job.
pub data Plans { faults: List<KnownFault> = [], hours_hardened: Size = 0 }
  where hours_hardened < hours_per_hardening

// The hours until the last fix is due.
pub fn Plans.last_fix(self) -> Size {
  claim every fault in @faults { fault.fixed_in <= result }
  claim result == 0 or any fault in @faults { fault.fixed_in == result }

  @faults.max_by(fault => fault.fixed_in)?.fixed_in else 0
}

// The forecast counts in parts of a failure. They're so fine that at the usual rate, and at any
// rate per million, a request comes to a whole number of them.
pub fn parts_per_failure(usual: Tally) -> Int {
  claim result == max(usual.requests, 1) * 1_000_000

  max(usual.requests, 1) * million
}

// The parts of a failure that a request comes to in the hour that begins `ahead` hours from now, if
// the crew has put in `worked` more hours of hardening by then.
pub fn parts_per_request(usual: Tally, plans: Plans, worked: Size, ahead: Int) -> Size {
  claim result == parts_due_per_request(usual, plans, worked, ahead)

  sample = max(usual.requests, 1)
  var everyday = usual.failures * million
  for jobs in 0..(plans.hours_hardened + worked) / hours_per_hardening {
    invariant everyday == after_jobs(usual.failures * 1_000_000, 40 * sample, jobs)

    everyday = hardening.after_job(everyday, best_everyday_rate * sample)
  }

  added = plans.faults.sum(fault => if ahead < fault.fixed_in { Int(fault.per_million) } else { 0 })
  Size(everyday + added * sample)
}

// What `parts_per_request` has to give. This and its helpers spell out their own figures, so that a
// slip in the code's can't change both.
pub spec fn parts_due_per_request(usual: Tally, plans: Plans, worked: Int, ahead: Int) -> Int {
  sample = max(usual.requests, 1)
  after_jobs(usual.failures * 1_000_000, 40 * sample, (plans.hours_hardened + worked) / 72)
    + added_by(plans.faults, ahead) * sample
}

// The failures per million that the faults add to the hour that begins this many hours from now.
spec fn added_by(faults: [KnownFault], ahead: Int) -> Int {
  faults.filter(fault => ahead < fault.fixed_in).sum(fault => fault.per_million)
}

// Each job takes a fifth off a rate, down to `floor`, and leaves alone one that's there already.
spec fn after_jobs(rate: Int, floor: Int, jobs: Int) -> Int {
  claim if rate >= 0 and floor >= 0 { 0 <= result <= rate }

  if jobs <= 0 { return rate }

  before = after_jobs(rate, floor, jobs - 1)
  if before <= floor { before } else { max(before * 4 / 5, floor) }
}

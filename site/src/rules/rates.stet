// How often a service is expected to fail in each of the coming hours.
import ./account { hours_in_month }
import ./allowance { Tally }
import ./crossing { million }

// A fault that has come to light, whose fix is due in `fixed_in` hours.
pub data KnownFault { per_million: Size, fixed_in: Size }

// What's known now of a crew's coming hours.
pub data Plans { faults: List<KnownFault> = [] }

// In the hour that begins n hours from now, `parts[n]` of every `whole` requests fail.
pub data Rates { parts: List<Int>, whole: Int } where parts.size >= hours_in_month and whole > 0

// A month in which requests go on failing as often as they did in `rate`.
pub fn steady(rate: Tally) -> Rates {
  claim result.whole == max(rate.requests, 1) and result.parts.size == 720
  claim every part in result.parts { part == rate.failures }

  Rates { parts: List.filled(hours_in_month, Int(rate.failures)), whole: max(rate.requests, 1) }
}

// The hours until the last fix is due.
pub fn Plans.last_fix(self) -> Size {
  claim every fault in @faults { fault.fixed_in <= result }
  claim result == 0 or any fault in @faults { fault.fixed_in == result }

  @faults.max_by(fault => fault.fixed_in)?.fixed_in else 0
}

// The failures per million that the faults add to the hour that begins this many hours from now.
spec fn added_by(faults: [KnownFault], ahead: Int) -> Int {
  faults.filter(fault => ahead < fault.fixed_in).sum(fault => fault.per_million)
}

// The usual rate with each fault added until its fix, up to a month after the last of those. The
// parts are so fine that the usual rate and a rate per million are both whole numbers of them.
pub fn planned(usual: Tally, plans: Plans) -> Rates {
  spec sample = max(usual.requests, 1)
  claim result.whole == sample * 1_000_000 and result.parts.size == plans.last_fix() + 720
  claim every ahead, part in result.parts {
    part == usual.failures * 1_000_000 + added_by(plans.faults, ahead) * sample
  }

  sample_size = max(usual.requests, 1)
  parts = List.filled_by(plans.last_fix() + hours_in_month, ahead => {
    added =
      plans.faults.sum(fault => if ahead < fault.fixed_in { Int(fault.per_million) } else { 0 })
    usual.failures * million + added * sample_size
  })

  Rates { parts, whole: sample_size * million }
}

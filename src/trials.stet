// Runs the show again with other trims, and defines what claims can say of those dry runs.
import ./answers { Fault }
import ./broadcast { Broadcast }
import ./judge { Finding, Tolerance, is_good }
import ./rehearsal { Jobs }
import ./show { Hardware, Module, Show, Trim }

// Whether a dry run of these modules includes this one of the show's, in its own position and with
// its own hardware but for this trim.
spec fn tries(
  modules: [Module],
  left_out: Set<Size>,
  show: Show,
  module: Size,
  trim: Trim,
) -> Bool {
  not left_out.has(module)
    and modules.get(module)?.hardware is some(tried)
    and tried.trim() == trim
    and show.modules.get(module)?.hardware is some(own)
    and Hardware { ..tried, trim_ms: own.trim_ms } == own
}

// Whether the module passed a dry run of this broadcast with this trim. It's judged against the
// script as it was written.
pub spec fn has_passed(
  show: Show,
  broadcast: Broadcast,
  module: Size,
  trim: Trim,
  tolerance: Tolerance,
) -> Bool {
  any rehearsal.rehearse(modules, sent, _, left_out) returned answers {
    sent == broadcast
      and tries(modules, left_out, show, module, trim)
      and answers.get(module) is some(said)
      and is_good(show, module, said, tolerance)
  }
}

// Whether this is the module's finding from such a dry run.
pub spec fn is_measured(
  finding: Finding,
  show: Show,
  broadcast: Broadcast,
  module: Size,
  trim: Trim,
  tolerance: Tolerance,
) -> Bool {
  any rehearsal.rehearse(modules, sent, _, left_out) returned answers {
    sent == broadcast
      and tries(modules, left_out, show, module, trim)
      and answers.size == show.modules.size
      and identical(finding, judge.judge(show, answers, tolerance)[module])
  }
}

// Whether the module itself had this fault, in some dry run.
pub spec fn has_had(module: Size, fault: Fault) -> Bool {
  any rehearsal.rehearse(_, _, _, _) returned answers {
    answers.get(module) is some(said) and said.fault == fault
  }
}

// Runs the show on the modules that are given a trim here, each with that trim.
pub fn run_with(
  show: Show,
  broadcast: Broadcast,
  jobs: Jobs,
  tolerance: Tolerance,
  trims: [Trim?],
) -> List<Finding> {
  require trims.size == show.modules.size
  claim rehearsal.rehearse.calls.size == 1
  claim if succeeds { result.size == trims.size }
  claim if succeeds {
    every module, finding in result {
      if finding.fault is some(fault) { has_had(module, fault) }
    }
  }

  claim if succeeds {
    every module, finding in result {
      finding.is_in_order()
        and if trims[module] is some(trim) {
          is_measured(finding, show, broadcast, module, trim, tolerance)
            and (not finding.passes() or has_passed(show, broadcast, module, trim, tolerance))
        }
    }
  }

  var retrimmed = show.modules, left_out = Set<Size>()
  for module, trim in trims {
    invariant retrimmed.size == show.modules.size
    invariant every n, own in show.modules {
      if n < module and trims[n] is some(given) {
        retrimmed[n].hardware == Hardware { ..own.hardware, trim_ms: given } and not left_out.has(n)
      } else {
        retrimmed[n].hardware == own.hardware and left_out.has(n) == (n < module)
      }
    }

    if trim is none { left_out.add(module) } else { retrimmed[module].hardware.trim_ms = trim }
  }

  judge.judge(show, rehearsal.rehearse(retrimmed, broadcast, jobs, left_out), tolerance)
}

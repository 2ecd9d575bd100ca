// The whole check, from two zones to all that the report says.
import ./findings { Finding }
import ./trials
import ./zones { Zone }

pub data Check { before: Zone, after: Zone, trial_count: Int, findings: List<Finding> }

pub fn run(take before: Zone, take after: Zone) -> Check {
  tried = trials.choose(before, after)
  found = findings.find(before, after, tried)
  Check { before, after, trial_count: tried.count(), findings: found }
}

pub fn Check.passed(self) -> Bool { @findings.is_empty() }

// Puts what a report says into texts that a test can compare.
import inspector { Report }

// Returns a line for each finding: its kind and slot, and then its suspects.
pub fn outline(report: Report) -> List<Text> {
  report.findings.map(finding => {
    suspects = finding.suspects.map(place => "{place}").join(" or ")
    "{finding.cause.kind.name} at {finding.cause.slot}: {suspects}"
  })
}

// Returns the kind and slot of each consequence of the first finding.
pub fn consequences(report: Report) -> List<Text> {
  report.findings[0].consequences.map(fault => "{fault.kind.name} at {fault.slot}")
}

// Returns the message of each fault, with each cause before its consequences.
pub fn messages(report: Report) -> List<Text> {
  report.findings
    .flat_map(finding => [finding.cause] + finding.consequences)
    .map(fault => fault.message)
}

// Puts what a report says into texts that a test can compare.
import inspector { Finding, Report }

// Returns each finding's suspects.
pub fn suspects(report: Report) -> List<List<Text>> { report.findings.map(suspects_of) }

fn suspects_of(finding: Finding) -> List<Text> { finding.suspects.map(place => "{place}") }

// Returns the suspects of all the findings together.
pub fn all_suspects(report: Report) -> Set<Text> {
  Set.of(suspects(report).flat_map(places => places))
}

// Whether there's one finding, and this is among its suspects.
pub fn blames(report: Report, place: Text) -> Bool {
  suspects(report) is [places] and places.has(place)
}

// Returns a line for each finding: its kind and slot, and then its suspects.
pub fn outline(report: Report) -> List<Text> {
  report.findings.map(finding => {
    "{finding.cause.kind.name} at {finding.cause.slot}: {suspects_of(finding).join(" or ")}"
  })
}

// Returns the kind and slot of each consequence of the first finding.
pub fn consequences(report: Report) -> List<Text> {
  report.findings[0].consequences.map(fault => "{fault.kind.name} at {fault.slot}")
}

// Returns the message of each fault, with each cause before its consequences.
pub fn messages(report: Report) -> List<Text> {
  report.findings
    .flat_map(finding => [finding.cause] + finding.consequences)
    .map(fault => fault.message)
}

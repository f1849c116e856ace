# Tests

| Where | What's there |
|-|-|
| declaring/ | Tests of the calls that describe a structure, and of those that are refused |
| rules/ | Tests of what each rule reports |
| blame/ | Tests of which field is suspected, with a file for each kind of damage |
| verdicts/ | Tests that compare reports on drawn structures with the model, or with checks by hand |
| drawing.tests | Tests of a report's text |
| support/ | No tests. These files build structures and read reports for the others |

A new test can list its columns as a `Store` (support/stores.tests), and read the report with
support/reports.tests. The model in support/model.tests and the checks in
verdicts/checks_by_hand.tests must share no code with the package, or one slip would change both.

The scripts in ../test run the built package: on a million slots, and from a new program.

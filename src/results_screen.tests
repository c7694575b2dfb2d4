import ./review { Fault }
import ./road { Feature, Severity }

// The line of a LEFT 4.
fn noted_as(severity: Severity, fault: Fault? = none) -> Finding {
  Finding {
    at: 100,
    feature: Feature { at: 100, end: 200, hazard: :bend(:left, 4) },
    note: Note { at: 100, hazard: :bend(:left, severity) },
    fault,
  }
}

test "a mishap is in the column of each side that's blamed, and its explanation names the same" {
  blame = each(Blame.all)
  finding = noted_as(5, Fault { mishap: :crashed, blame })
  expect cell(finding, 2, Notebook()).text
    == if blame.is_notes { "too fast, crashed" } else { "too fast" }
  expect cell(finding, 3, Notebook()).text == if blame.is_driving { "crashed" } else { "" }
  expect explanation(blame).starts_with("Your mistake") == not blame.is_notes
  expect explanation(blame).starts_with("The notes' fault") == not blame.is_driving
}

test "the advice points toward the bend's true number" {
  noted = each(1..=6)
  expect advice(noted_as(noted)).ends_with("Tap a higher number.") == (noted < 4)
  expect advice(noted_as(noted)).ends_with("Tap a lower number.") == (noted > 4)
}

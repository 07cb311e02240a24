// Puts a survey's counts, places and times into words.
import ./findings { Findings, Tally, Visit }
import ./route { Length }

pub fn on_totals(survey: Findings) -> Text {
  (patches, found) = (survey.visits.size, survey.found.size)
  things = (found + survey.missed.size).with_noun("lost thing", "lost things")
  "You checked {patches.with_noun("patch", "patches")}, and found {found} of the {things} there."
}

pub fn on_misses(rich: Tally, sparse: Tally) -> Text {
  if rich.tests == 0 {
    return "No test object was passed in both kinds of ground, so misses can't be compared."
  }

  opening = "Of {rich.tests.with_noun("test object", "test objects")} that lay in both kinds of ground, you missed"
  (in_rich, in_sparse) = (count(rich.tests_missed), count(sparse.tests_missed))
  if in_rich == in_sparse {
    "{opening} {in_rich} in each."
  } else {
    "{opening} {in_rich} in rich ground and {in_sparse} in sparse."
  }
}

fn count(number: Int) -> Text {
  if number == 0 { "none" } else { "{number}" }
}

pub fn place_of(visit: Visit, length: Length) -> Text {
  "{visit.patch.shore.title}, patch {visit.position - length.start_of(visit.patch.shore) + 1}"
}

pub fn on_visit(visit: Visit) -> Text {
  time = seconds(Int(visit.answer.ms))
  match visit.outcome {
    :found => "Found in {time}"
    :walked_past | :clear => "Waved on after {time}"
    :mismarked | :false_mark => "Marked mud after {time}"
  }
}

pub fn seconds(ms: Int?) -> Text {
  if ms is some(known) { "{(F64(known) / 1000.0).to_fixed(1)} s" } else { "–" }
}

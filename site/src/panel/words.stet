// The sentences in which the panel explains a dock's forecast, a van's choice and a trial.
import ../city/streets
import ../rules/loading { Outlook }
import ../scheme/forecast { Flow }
import ../scheme/vans { Visit }

pub fn about_flow(day: Flow) -> Text {
  "Each day about {day.out.to_fixed(0)} people want to ride from here, and {day.back.to_fixed(0)} to here."
}

pub fn about_outlook(outlook: Outlook) -> Text {
  shortages = outlook.shortages.with_noun("shortage", "shortages")
  overflows = outlook.overflows.with_noun("overflow", "overflows")
  match (outlook.shortages, outlook.overflows) {
    (0, 0) => "no trouble"
    (_, 0) => shortages
    (0, _) => overflows
    else => "{shortages} and {overflows}"
  }
}

pub fn about_visit(visit: Visit) -> Text {
  place = streets.name(visit.dock)
  (before, after) = (about_outlook(visit.before), about_outlook(visit.after))
  deed = if visit.left > 0 {
    "Left {visit.left}"
  } else if visit.left < 0 {
    "Took {-visit.left}"
  } else {
    "Moved none"
  }

  if before == after { return "{deed} at {place}, which expects {after}." }
  "{deed} at {place}, turning {before} into {after}."
}

pub fn more_or_fewer(more: Int) -> Text {
  if more == 0 { return "as many" }
  "{more.abs().with_commas()} {if more > 0 { "more" } else { "fewer" }}"
}

pub fn more_or_fewer_people(more: Int) -> Text {
  "{more_or_fewer(more)} {if more.abs() == 1 { "person" } else { "people" }}"
}

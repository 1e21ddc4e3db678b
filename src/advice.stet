// When the marks disagree, finds an option that would get the maps accepted. Only the user can tell
// a wrong mark from a distorted map, so it's never applied here.
import ./fits { Fit }
import ./loan { Loan, Request }
import ./map_file { MapFile }

// Returns the simplest looser fit that would do, or else the only mark that could be left out.
pub fn option_to_try(before: MapFile, after: MapFile, request: Request) -> Text? {
  // An option is only tried at the tolerance that the user's own command goes by.
  claim before is_accepted(_, _, tried) { tried.tolerance == request.tolerance }

  var looser = request
  for fit in Fit.all {
    if Int(fit) <= Int(request.fit) { continue }
    looser.fit = fit
    if is_accepted(before, after, looser) { return "--fit {fit.name}" }
  }

  var found: Text? = none
  for mark in before.marks {
    without = request.without + [Text(mark.name)]
    if not is_accepted(before, after, Request { ..request, without }) { continue }
    if found is not none { return none }
    found = "--without {mark.name}"
  }

  found
}

fn is_accepted(before: MapFile, after: MapFile, request: Request) -> Bool {
  _ = Loan(before, after, request) catch _ { return false }
  true
}

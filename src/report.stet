// Words the findings. Each begins with a file and a line, as a compiler's messages do.
import printf
import ./area
import ./correction { Correction }
import ./course { Offset, feet_text }
import ./deed { Parcel, Place, Problem }
import ./fit { Misfit }
import ./outline { Leg }
import ./ranking { Suggestion }
import ./suggest { Search }
import ./survey { Fault, Survey }

pub type Report {
  file_names: List<Text>,
  pub readonly text: Text = "",
  pub readonly failures: Size = 0,
}

pub fn Report.new(take file_names: List<Text>) -> Report { Report { file_names } }

// Names come from the input, so they mustn't be able to control the terminal.
fn Report.add_line(edit self, line: Str) { @text.add("{printf.replace_control_chars(line)}\n") }

fn Report.locate(self, place: Place) -> Text { "{@file_names[place.file]}:{place.line}" }

pub fn Report.add_unreadable_line(edit self, problem: Problem) {
  column = if problem.column is some(number) { ":{number}" } else { "" }
  @add_line("{@locate(problem.place)}{column}: {problem.message}")
}

// The gap as a share of the way around.
fn precision(legs: [Leg], gap: Offset) -> Text {
  figure = outline.one_in(gap, outline.perimeter(legs)) else panic("there's a gap")
  "1 in {figure.with_commas()}"
}

fn describe_gap(thousandths: Int) -> Text {
  if thousandths == 0 { "closes exactly" } else { "closes within {feet_text(thousandths)} ft" }
}

fn describe_closure(legs: [Leg]) -> Text {
  gap = outline.gap(legs)
  closure = describe_gap(gap.length())
  if gap.length() == 0 { closure } else { "{closure} ({precision(legs, gap)})" }
}

fn describe_line(line: Offset) -> Text { "{line.bearing()} {feet_text(line.length())}" }

fn describe_leg(leg: Leg) -> Text {
  if leg.curve is none { "{leg.course}" } else { "the curve with chord {leg.course}" }
}

fn describe_area(parcel: Parcel, legs: [Leg]) -> Text {
  square_feet = area.enclosed(legs)
  if parcel.area is some(stated) { return "encloses {stated.figure.in_same_unit(square_feet)}" }
  "encloses {square_feet.to_fixed(1).with_commas()} sq ft (no area is stated)"
}

fn Report.add_finding(edit self, place: Place, parcel_name: Str, finding: Str) {
  @add_line("{@locate(place)}: {parcel_name}: {finding}")
}

fn Report.add_misfits(edit self, parcel_name: Str, misfits: [Misfit]) {
  for Misfit { source, curve, chord } in misfits {
    figures = "radius {feet_text(curve.radius)} and arc {feet_text(curve.arc)}"
    why = match curve.chord() {
      some(given) => "give a chord of {feet_text(given)}, not {feet_text(chord)}"
      none => "make a full circle or more"
    }

    @add_finding(source, parcel_name, "curve doesn't fit: {figures} {why}")
  }
}

fn Report.add_fault(edit self, survey: Survey, index: Size, fault: Fault) {
  parcel = survey.parcels[index]
  legs = survey.tracings[index].legs
  match fault {
    :unfit(misfits) => @add_misfits(parcel.name, misfits)
    :open(gap) => {
      miss = "{feet_text(gap.length())} ft {gap.bearing()} of its beginning"
      @add_finding(parcel.place, parcel.name, "doesn't close: ends {miss} ({precision(legs, gap)})")
    }
    :crosses(found) => {
      earlier = legs[found.earlier]
      later = legs[found.later]
      meeting = "{describe_leg(later)} meets {describe_leg(earlier)} of line {earlier.call.line}"
      @add_finding(later.call, parcel.name, "crosses itself: {meeting}")
    }
    :wrong_area(stated, square_feet) => {
      measured = stated.figure.in_same_unit(square_feet)
      @add_finding(stated.place, parcel.name, "encloses {measured}, but states {stated.figure}")
    }
    :overlaps(call) => {
      finding = "overlaps {call.reference.neighbor}, which it follows, and states no area"
      @add_finding(call.place, parcel.name, finding)
    }
    :disagrees(dispute) => {
      leg = legs.first_where(each => each.to == dispute.to) else panic("it's the parcel's corner")
      neighbor = survey.parcels[dispute.neighbor]
      @add_finding(
        leg.call,
        parcel.name,
        "disagrees with {neighbor.name} ({@locate(neighbor.place)}): "
          + "{dispute.from} to {dispute.to} is {describe_line(dispute.ours)} here, "
          + "but {describe_line(dispute.theirs)} there",
      )
    }
  }
}

fn describe_change(correction: Correction) -> Text {
  match correction {
    :retype(change) => {
      part = if change.is_chord { "chord " } else { "" }
      (typed, meant) = (change.typed.worded(change.style), change.guess.course.worded(change.style))
      "change {part}{typed} to {part}{meant}"
    }
    :reshape(change) => {
      (typed, meant) = (change.typed, change.guess.curve)
      if typed.turn != meant.turn {
        "change curve {typed.turn.name} to curve {meant.turn.name}"
      } else if typed.radius != meant.radius {
        "change radius {feet_text(typed.radius)} to radius {feet_text(meant.radius)}"
      } else {
        "change arc {feet_text(typed.arc)} to arc {feet_text(meant.arc)}"
      }
    }
    :reroute(change) => {
      typed = change.typed.direction
      "change {typed.name} to {typed.opposite().name} along {change.typed.neighbor}"
    }
  }
}

// What would follow from a correction.
fn describe_outcome(survey: Survey, index: Size, suggestion: Suggestion) -> Text {
  var parts: List<Text> = [describe_gap(suggestion.gap)]
  for fault in suggestion.faults {
    parts.push(match fault {
      :unfit(_) => "but a curve doesn't fit"
      :open(_) => panic("a suggestion closes its outline")
      :crosses(_) => "but crosses itself"
      :wrong_area(stated, square_feet) => "but encloses {stated.figure.in_same_unit(square_feet)}"
      :overlaps(call) => "but overlaps {call.reference.neighbor}"
      :disagrees(dispute) => "but disagrees with {survey.parcels[dispute.neighbor].name}"
    })
  }

  if suggestion.faults.is_empty() and survey.parcels[index].area is not none {
    parts.push("matches the stated area")
  }

  for other in suggestion.also_closes { parts.push("also closes {survey.parcels[other].name}") }
  parts.join(", ")
}

fn Report.add_suggestions(edit self, survey: Survey, index: Size, found: [Suggestion], top: Size) {
  for at, suggestion in found.first_items(top) {
    change = suggestion.correction
    @add_line("  {at + 1}. {@locate(change.place())}: {change.slip().description}")
    @add_line("     {describe_change(change)}")
    @add_line("     {describe_outcome(survey, index, suggestion)}")
  }

  if found.size > top {
    @add_line("  and {found.size - top} more, which a larger --top will show")
  }
}

// This is the only place where a parcel is called ok.
fn Report.add_pass(edit self, survey: Survey, index: Size) {
  proved require survey.passes(index)
  proved require fit.all_fit(survey.tracings[index].legs, survey.limits.tolerance)

  // With a ratio, none passes whose figure is under it.
  proved require if survey.limits.ratio is some(least) {
    outline.one_in(
      outline.gap(survey.tracings[index].legs),
      outline.perimeter(survey.tracings[index].legs),
    ) is not some(figure) or figure >= least
  }

  parcel = survey.parcels[index]
  legs = survey.tracings[index].legs
  summary = "ok: {describe_closure(legs)}, {describe_area(parcel, legs)}"
  @add_finding(parcel.place, parcel.name, summary)
}

// Returns whether the parcel passes.
fn Report.add_parcel(edit self, edit search: Search, index: Size, top: Size) -> Bool {
  claim result == search.survey.passes(index)
  claim Report.add_pass.calls.size == if result { 1 } else { 0 }
  claim @failures == old @failures

  survey = search.survey
  parcel = survey.parcels[index]
  tracing = survey.tracings[index]
  if not tracing.problems.is_empty() {
    @add_misfits(parcel.name, survey.known_misfits(index))
    for problem in tracing.problems { @add_finding(problem.place, parcel.name, problem.message) }
    @add_suggestions(survey, index, search.suggestions(index), top)
    return false
  }

  faults = survey.faults(index)
  for fault in faults { @add_fault(survey, index, fault) }
  if not faults.is_empty() {
    found = search.suggestions(index)
    if found.is_empty() { @add_line("  no correction to a single call was found") }
    @add_suggestions(survey, index, found, top)
    return false
  }

  @add_pass(survey, index)
  true
}

// `top` is the most corrections to show for one parcel.
pub fn Report.add_survey(edit self, survey: Survey, top: Size) {
  claim @failures == old @failures + survey.failure_count()
  claim (@failures == old @failures)
    == every index in 0..survey.parcels.size { survey.passes(index) }

  count = survey.parcels.size
  var search = Search(survey)
  for index in 0..count {
    invariant @failures
      == old @failures + range_list(0, index).count(done => not survey.passes(done))

    if not @add_parcel(edit search, index, top) { @failures += 1 }
  }

  tally = "{(count - @failures).with_commas()} ok, {@failures.with_commas()} failed"
  @add_line("{count.with_noun("parcel", "parcels")}: {tally}")
}

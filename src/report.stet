// The text that each command prints.
import io
import unicode
import ./brief
import ./call { Bitrate, Call, Kbps, Person, Quality, max_kbps }
import ./compare { Difference }
import ./ladder { Ladder, Rung }
import ./needs { Need }
import ./spans { Span, Speeds }
import ./verdicts { Verdict }

fn level_text(person: Person, quality: Quality) -> Text {
  if quality == 0 { return "no video" }
  level = person.levels[quality - 1]
  "{level.height}p at {level.kbps}"
}

fn rung_row(call: Call, rung: Rung) -> List<Text> {
  person = call.people[rung.upgrade.who]
  ["{rung.from_kbps}", person.name, person.role.name, level_text(person, rung.upgrade.quality)]
}

pub fn rungs_text(ladder: Ladder) -> Text {
  // Below the heading, there's a row for each rung, in order, and no other row.
  claim any unicode.format_table(rows, _) returned table_text {
    result == table_text
      and rows.size == 1 + ladder.rungs.size
      and every at, rung in ladder.rungs { rows[1 + at] == rung_row(ladder.call, rung) }
  }

  var rows: List<List<Text>> = [["from kbps", "person", "role", "gets"]]
  for rung in ladder.rungs { rows.push(rung_row(ladder.call, rung)) }
  unicode.format_table(rows, [:right])
}

fn choice_row(person: Person, quality: Quality) -> List<Text> {
  // It has the person's video, and then their needed level if, and only if, that's unmet.
  claim result.size == if quality < person.needed_quality() { 3 } else { 2 }
  claim result[0] == person.name and result[1] == level_text(person, quality)
  claim if result.size == 3 {
    result[2] == "needs {level_text(person, person.needed_quality())}"
  }

  var row: List<Text> = [person.name, level_text(person, quality)]
  needed = person.needed_quality()
  if quality < needed { row.push("needs {level_text(person, needed)}") }
  row
}

pub fn selection_text(call: Call, bandwidth: Kbps, selection: [Quality]) -> Text {
  // There's a row for each person, in the call's order, with the video that was chosen for them.
  claim any unicode.format_table(rows, _) returned table_text {
    result.starts_with(table_text)
      and rows.size == call.people.size
      and every who, person in call.people { rows[who] == choice_row(person, selection[who]) }
  }

  var rows = List<List<Text>>()
  for who, person in call.people {
    // Without this, the proof takes a long search.
    invariant rows.size == who
      and every i in 0..who { rows[i] == choice_row(call.people[i], selection[i]) }

    rows.push(choice_row(person, selection[who]))
  }

  used = call.video_kbps(selection)
  left = call.left_after_audio(bandwidth)
  unicode.format_table(rows, []) + "Video takes {used} of the {left} kbps left after audio.\n"
}

fn from_text(from: Bitrate?) -> Text {
  if from is some(kbps) { "{kbps}" } else { "never" }
}

fn need_row(call: Call, need: Need) -> List<Text> {
  person = call.people[need.who]
  [
    person.name,
    level_text(person, person.needed_quality()),
    from_text(need.ladder_from),
    from_text(need.formula_from),
  ]
}

pub fn needs_text(call: Call, found: [Need]) -> Text {
  // Below the heading, there's a row for each need, in order, and no other row.
  claim if found.is_empty() {
    result == "Nobody has a need.\n"
  } else {
    any unicode.format_table(rows, _) returned table_text {
      result == table_text
        and rows.size == 1 + found.size
        and every at, need in found { rows[1 + at] == need_row(call, need) }
    }
  }

  if found.is_empty() { return "Nobody has a need.\n" }
  var rows: List<List<Text>> = [["person", "needs", "ladder from", "old from"]]
  for need in found { rows.push(need_row(call, need)) }
  unicode.format_table(rows, [:left, :left, :right, :right])
}

table verdict_text(verdict: Verdict) -> Str {
  :overspends   => "sends more than is left after audio"
  :misses_need  => "misses a need that the ladder meets"
  :shortchanges => "gives someone less than the ladder does"
  :does_better  => "does better, with bandwidth that the ladder leaves unused"
  :wastes       => "sends more than a tile can show"
}

fn speeds_text(speeds: Speeds) -> Text {
  Speeds { from, to } = speeds
  if from == to { return "{from} kbps" }
  if to == max_kbps { "{from} kbps and up" } else { "{from} to {to} kbps" }
}

fn range_line(speeds: Speeds, verdict: Verdict) -> Text {
  // The claims on the output are written with this function, so it needs one of its own.
  claim result.starts_with(speeds_text(speeds)) and result.ends_with("{verdict_text(verdict)}\n")

  "{speeds_text(speeds)}: the old formula {verdict_text(verdict)}\n"
}

fn difference_row(call: Call, span: Span, who: Int) -> List<Text> {
  person = call.people[who]
  [
    "",  // An empty first column indents the table.
    person.name,
    "old: {level_text(person, span.by_formula[who])}",
    "ladder: {level_text(person, span.by_ladder[who])}",
  ]
}

spec fn who_differs(span: Span, count: Int) -> [Int] {
  range_list(0, count).filter(who => span.by_formula.get(who) != span.by_ladder.get(who))
}

fn difference_table(call: Call, span: Span) -> Text {
  // There's a row for each person whose video differs, in the call's order, and no other row.
  claim any unicode.format_table(rows, _) returned table_text {
    result == table_text
      and rows.size == who_differs(span, call.people.size).size
      and every at, who in who_differs(span, call.people.size) {
        rows[at] == difference_row(call, span, who)
      }
  }

  var rows = List<List<Text>>()
  for who in 0..call.people.size {
    invariant rows.size == who_differs(span, who).size
    invariant every at, other in who_differs(span, who) {
      rows[at] == difference_row(call, span, other)
    }

    if span.by_formula[who] != span.by_ladder[who] { rows.push(difference_row(call, span, who)) }
  }

  unicode.format_table(rows, [])
}

fn difference_text(call: Call, difference: Difference) -> Text {
  // The claims on the output are written with this function, so it needs one of its own.
  claim result.starts_with(speeds_text(difference.span.speeds))
  claim result.ends_with(
    "{verdict_text(difference.verdict)}\n{difference_table(call, difference.span)}"
  )

  Difference { span, verdict } = difference
  range_line(span.speeds, verdict) + difference_table(call, span)
}

// Takes the verdict of each range that was printed.
fn summary_text(verdicts: [Verdict]) -> Text {
  if verdicts.is_empty() { return "The selections are the same at every speed.\n" }
  ranges = if verdicts.size == 1 { "1 range" } else { "{verdicts.size} ranges" }
  poor = verdicts.count(verdict => verdict != :does_better)
  "The selections differ in {ranges}, and the old formula chooses poorly in {poor}.\n"
}

// Each range once and in order, and then the summary.
pub spec fn comparison_text(call: Call, differences: [Difference]) -> [u8] {
  differences.flat_map(difference => difference_text(call, difference).bytes)
    + summary_text(differences.map(difference => difference.verdict)).bytes
}

pub fn print_differences(call: Call, differences: [Difference]) fails io.Error {
  claim if succeeds { io.printed() == comparison_text(call, differences) }

  io.with_stdout(print => {
    for difference in differences { print(difference_text(call, difference)) }
    print(summary_text(differences.map(difference => difference.verdict)))
  })
}

// A line for each range, in order, and then the summary.
pub spec fn brief_text(ranges: [brief.Range]) -> [u8] {
  ranges.flat_map(range => range_line(range.speeds, range.verdict).bytes)
    + summary_text(ranges.map(range => range.verdict)).bytes
}

pub fn print_brief_ranges(ranges: [brief.Range]) fails io.Error {
  claim if succeeds { io.printed() == brief_text(ranges) }

  io.with_stdout(print => {
    for range in ranges { print(range_line(range.speeds, range.verdict)) }
    print(summary_text(ranges.map(range => range.verdict)))
  })
}

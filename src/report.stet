// The text that each command prints.
import io
import unicode
import ./call { Call, Kbps, Person, Quality, max_kbps }
import ./compare { Difference, Span, Verdict }
import ./ladder { Ladder }

fn level_text(person: Person, quality: Quality) -> Text {
  if quality == 0 { return "no video" }
  level = person.levels[quality - 1]
  "{level.height}p at {level.kbps}"
}

pub fn rungs_text(ladder: Ladder) -> Text {
  var rows: List<List<Text>> = [["from kbps", "person", "role", "gets"]]
  for rung in ladder.rungs {
    person = ladder.call.people[rung.upgrade.who]
    level = level_text(person, rung.upgrade.quality)
    rows.push(["{rung.needs_kbps}", person.name, person.role.name, level])
  }

  unicode.format_table(rows, [:right])
}

pub fn selection_text(call: Call, bandwidth: Kbps, selection: [Quality]) -> Text {
  var rows = List<List<Text>>()
  for who, person in call.people { rows.push([person.name, level_text(person, selection[who])]) }
  used = call.video_kbps(selection)
  left = call.left_after_audio(bandwidth)
  unicode.format_table(rows, []) + "Video takes {used} of the {left} kbps left after audio.\n"
}

table verdict_text(verdict: Verdict) -> Str {
  :overspends   => "sends more than is left after audio"
  :shortchanges => "gives someone less than the ladder does"
  :does_better  => "does better, with bandwidth that the ladder leaves unused"
  :wastes       => "sends more than a tile can show"
}

fn speeds_text(span: Span) -> Text {
  if span.from == span.to { return "{span.from} kbps" }
  if span.to == max_kbps { "{span.from} kbps and up" } else { "{span.from} to {span.to} kbps" }
}

fn difference_text(call: Call, difference: Difference) -> Text {
  Difference { span, verdict } = difference
  var rows = List<List<Text>>()
  for who, person in call.people {
    if span.by_formula[who] == span.by_ladder[who] { continue }
    rows.push([
      "",  // An empty first column indents the table.
      person.name,
      "old: {level_text(person, span.by_formula[who])}",
      "ladder: {level_text(person, span.by_ladder[who])}",
    ])
  }

  "{speeds_text(span)}: the old formula {verdict_text(verdict)}\n{unicode.format_table(rows, [])}"
}

fn summary_text(differences: [Difference]) -> Text {
  if differences.is_empty() { return "The selections are the same at every speed.\n" }
  ranges = differences.size.with_noun("range", "ranges")
  poor = differences.count(difference => difference.verdict != :does_better)
  "The selections differ in {ranges}, and the old formula chooses poorly in {poor}.\n"
}

pub fn print_comparison(call: Call, differences: [Difference], print: fn([u8]) fails io.Error) {
  for difference in differences { print(difference_text(call, difference)) }
  print(summary_text(differences))
}

// The text that each command prints.
import unicode
import ./call { Call, Kbps, Person, Quality }
import ./ladder { Ladder }

fn level_text(person: Person, quality: Quality) -> Text {
  if quality == 0 { return "no video" }
  level = person.levels[quality - 1]
  "{level.height}p at {level.kbps}"
}

pub fn rungs_text(ladder: Ladder) -> Text {
  var rows: List<List<Text>> = [["from kbps", "person", "role", "gets"]]
  for rung in ladder.rungs {
    person = ladder.call.people[rung.upgrade.who]
    level = level_text(person, rung.upgrade.quality)
    rows.push(["{rung.needs_kbps}", person.name, person.role.name, level])
  }

  unicode.format_table(rows, [:right])
}

pub fn selection_text(call: Call, bandwidth: Kbps, selection: [Quality]) -> Text {
  var rows = List<List<Text>>()
  for who, person in call.people { rows.push([person.name, level_text(person, selection[who])]) }
  used = call.video_kbps(selection)
  left = call.left_after_audio(bandwidth)
  unicode.format_table(rows, []) + "Video takes {used} of the {left} kbps left after audio.\n"
}

import ./call { Level, Person }

fn read_person(fields: Str) -> Person {
  decode(`{"audio_kbps": 0, "people": [{"name": "Ann", ` + fields + `}]}`).people[0]
}

// The reason that's given for refusing a file, or none if it's read.
pub fn refusal(source: Str) -> Text? {
  _ = decode(source) catch e { return "{e}" }
  none
}

// A call in which the third person has this tile.
pub fn call_with_tile(tile: Str) -> Text {
  levels =
    `[{"height": 180, "kbps": 150}, {"height": 360, "kbps": 500}, {"height": 720, "kbps": 1500}]`
  people = [
    `{"name": "Ann", "tile": {"height": 180}, "levels": ` + levels + "}",
    `{"name": "Bo", "tile": "hidden", "levels": []}`,
    `{"name": "Cy", "tile": ` + tile + `, "levels": ` + levels + "}",
  ]

  `{"audio_kbps": 128, "people": [` + people.join(", ") + "]}"
}

test "a person is a listener unless the file says otherwise" {
  expect read_person(`"tile": {"height": 90}, "levels": [{"height": 180, "kbps": 150}]`)
    == Person { name: "Ann", tile: :height(90), levels: [Level { height: 180, kbps: 150 }] }
  expect read_person(`"role": "screen", "tile": "hidden", "levels": []`)
    == Person { name: "Ann", role: :screen, tile: :hidden, levels: [] }
}

test "levels that don't rise are refused" {
  second = each(`{"height": 360, "kbps": 150}`, `{"height": 179, "kbps": 500}`)
  fields = `"tile": "hidden", "levels": [{"height": 180, "kbps": 150}, ` + second + "]"
  expect read_person(fields) fails json.Error { path: "people[0].levels", .. }
}

test "levels that don't rise are refused with the rule, even for someone who's hidden" {
  levels = `[{"height": 360, "kbps": 500}, {"height": 180, "kbps": 600}]`
  expect refusal(call_with_tile(`"hidden"`).replace("[]", levels))
    == `"people[1].levels": each level needs more kbps than the one before, and at least its height`
}

test "a missing tile and numbers out of range are refused" {
  fields = each(
    `"levels": []`,
    `"tile": {"height": 0}, "levels": []`,
    `"tile": "hidden", "levels": [{"height": 180, "kbps": 0}]`,
    `"tile": "hidden", "levels": [{"height": 180, "kbps": 4294967296}]`,
  )

  expect read_person(fields) fails json.Error { .. }
}

test "a need has the same limits as a tile's height" {
  height = each(1, 720, Int.max_value())
  person =
    read_person(`"levels": [], "tile": {"height": ` + "{height}}, \"needs_height\": {height}")
  expect person.tile == :height(height) and person.needs_height == height
}

test "any other need is refused, even for someone who's hidden" {
  value = each("0", "-1", "1.5", "9223372036854775808", `"720"`, "null", "true", "[720]")
  expect read_person(`"tile": "hidden", "levels": [], "needs_height": ` + value) fails json.Error {
    path: "people[0].needs_height",
    ..,
  }
}

test "a need of 0 is refused with the least that's allowed" {
  person = `{"name": "Ann", "tile": {"height": 180}, "needs_height": 0, "levels": []}`
  expect refusal(`{"audio_kbps": 64, "people": [` + person + "]}")
    == `"people[0].needs_height": must be at least 1`
}

test "an unknown field is refused, with the one that it's like" {
  expect refusal(`{"audio_kbps": 0, "people": [], "peple": []}`)
    == "line 1: peple isn't allowed here. Did you mean people?"
}

test "a repeated field is refused" {
  expect refusal(`{"audio_kbps": 0, "audio_kbps": 1, "people": []}`)
    == `"audio_kbps": appears twice`
}

const wrong_shape: Str =
  `"people[2].tile": must be "hidden" or like {"height": 360}, with no other field`

test "a tile of the wrong shape is refused with what to write" {
  tile = each(
    `{"height": 180, "width": 320}`,
    `{"width": 320, "height": 180}`,
    `{"hidden": true}`,
    "180",
    "null",
    `{}`,
    `"height"`,
  )

  expect refusal(call_with_tile(tile)) == wrong_shape
}

test "a tile's repeated height appears twice" {
  expect refusal(call_with_tile(`{"height": 180, "height": 360}`))
    == `"people[2].tile.height": appears twice`
}

test "a bad height is reported before its repeat" {
  expect refusal(call_with_tile(`{"height": 0, "height": 360}`))
    == `"people[2].tile.height": must be at least 1`
}

test "a tile gets the same message if its names are written with escapes" {
  name = each("people", "tile", "height")
  escaped = name.replace("e", `\u0065`)
  expect refusal(call_with_tile(`{"height": 1, "width": 1}`).replace(name, escaped)) == wrong_shape
  expect refusal(call_with_tile(`{"height": 1, "height": 1}`).replace(name, escaped))
    == `"people[2].tile.height": appears twice`
}

test "a missing tile, and a lone height that's bad, have messages of their own" {
  expect refusal(call_with_tile("0").replace(`"tile": 0, `, "")) == `"people[2].tile": is needed`
  expect refusal(call_with_tile(`{"height": 0}`)) == `"people[2].tile.height": must be at least 1`
  expect refusal(call_with_tile(`{"height": null}`)) == `"people[2].tile.height": is null`
}

test "a file with a bad tile and another fault is refused for the first of them" {
  bad = call_with_tile("180")
  expect refusal(bad.replace("128", "-1")) == `"audio_kbps": must be 0 to 4294967295`
  expect refusal(bad.replace(`"Cy"`, `"Cy", "name": "Cy"`)) == `"people[2].name": appears twice`
  expect refusal(call_with_tile(`"hidden", "tile": 180`)) == `"people[2].tile": appears twice`
  expect refusal(call_with_tile(`180, "tile": "hidden"`)) == wrong_shape
  expect refusal(call_with_tile(`180, "role": "host"`)) == wrong_shape
  expect refusal(bad.replace("}]}]}", `}]}, 7], "people": []}`)) == wrong_shape
}

table TileField  | name_json: Str {
  height         | `"height"`
  escaped_height | `"h\u0065ight"`
  width          | `"width"`
  hidden         | `"hidden"`
  half_a_pair    | `"\ud800"`
}

table TileValue | source: Str        | fault_as_height: Str {
  number        | "360"              | ""
  zero          | "0"                | "must be at least 1"
  null          | "null"             | "is null"
  hidden        | `"hidden"`         | "must be a whole number"
  height        | `"height"`         | "must be a whole number"
  half_a_pair   | `"\ud800"`         | "must be a whole number"
  list          | `[{"height": 1}]`  | "must be a whole number"
  repeats       | `{"a": 1, "a": 1}` | "must be a whole number"
}

type TileFields = List<(TileField, TileValue)> where it.size <= 3
type DrawnTile = bare(TileValue) | object(TileFields)

fn tile_json(tile: DrawnTile) -> Text {
  match tile {
    :bare(value) => value.source
    :object(fields) =>
      `{` + fields.map(((field, value)) => "{field.name_json}: {value.source}").join(", ") + `}`
  }
}

// What has to be said of the tile of people[who], or none if it's fine.
fn due_message(tile: DrawnTile, who: Int) -> Text? {
  if tile == :bare(:hidden) { return none }
  if tile is :object(fields)
      and fields.first() is some((name, value))
      and fields.all(((field, _)) => field is :height | :escaped_height) {
    if value == :number {
      if fields.size == 1 { return none }
      return "\"people[{who}].tile.height\": appears twice"
    }

    // The library's own messages show a name with its escapes.
    shown = if name == :height { "height" } else { `h\x5cu0065ight` }
    return "\"people[{who}].tile.{shown}\": {value.fault_as_height}"
  }

  wrong_shape.replace("[2]", "[{who}]")
}

test "any tile is either accepted, or refused with the message that fits it" (
  good_people: u8,
  tiles: [DrawnTile; 2],
) {
  first = Int(good_people % 12)
  written: List<Text> = List.filled(first, `"hidden"`) + tiles.map(tile => tile_json(tile))
  people = written.map(tile => `{"name": "A", "levels": [], "tile": ` + tile + "}")
  source = `{"people": [` + people.join(",\n") + `], "audio_kbps": 0}`
  expect refusal(source) == (due_message(tiles[0], first) else due_message(tiles[1], first + 1))
}

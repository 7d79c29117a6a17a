// Reads a call from its JSON.
import json
import ./call { Call, Pixels }

pub fn decode(source: [u8]) -> Call {
  json.decode_strict<Call>(source) catch e { fail tile_error(source, e) else e }
}

// The library reads a tile as it would any variant, and stops at the first thing that it doesn't
// expect, so it may blame a height that's fine. If it stopped in a tile, this looks at all of that
// tile, and returns a better error if there's one.
fn tile_error(source: [u8], e: json.Error) -> json.Error? {
  who = try owner_of_tile(e.path)
  options = json.Options { allow_duplicates: true, keep_deeper_raw: true }
  doc = json.parse_with(source, options) catch _ { return none }
  people = try first_named(doc.root(), "people")
  tile = try first_named(people.item(who), "tile")
  if tile.as_text() == "hidden" { return none }

  fields = (tile.as_object() else json.no_members).list()
  if fields.is_empty() or fields.any(field => field.name != "height") {
    return error_at(
      "people[{who}].tile",
      "must be \"hidden\" or like \{\"height\": 360}, with no other field",
    )
  }

  // As with any other field, a bad value is reported before a later repeat.
  if fields.size == 1 or Pixels.of(try fields[0].value.as_int()) is none { return none }
  error_at("people[{who}].tile.height", "appears twice")
}

// The person's index, if the path is that of their tile or of something in it. A path spells each
// name as the file does, with any escapes.
fn owner_of_tile(path: Str) -> Int? {
  [person, field, ..] = path.split('.').list() else return none
  if json.unquote("\"{field}\"") != "tile" { return none }
  (_, index) = person.trim_suffix("]").cut('[')
  (try index).to_int()
}

// Where a name is repeated, decoding reads the first, but `Node.at` would find the last.
fn first_named(object: json.Node, name: Str) -> json.Node? {
  (try object.as_object()).first_where(member => member.name == name)?.value
}

fn error_at(path: LogLine, reason: LogLine) -> json.Error {
  json.Error { path: "{path}", reason }.with_logged_path(path)
}

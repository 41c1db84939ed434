// Takes a damaged save apart without reading its values, so that one can't spoil the others.
import json { Json, RawJson }

// The members of a JSON object, each as it was written.
pub type Fields = Map<Text, Text>

pub data Parts { fields: Fields, games: Map<Text, Fields> = Map() }

pub fn parts_of(text: Str) -> Parts {
  var parts = Parts { fields: fields_of(text) else return scraps_of(text) }
  games = fields_of(parts.fields.get("work") else "") else return scraps_of(text)
  for key, game in games { parts.games[key] = fields_of(game) else continue }

  parts
}

pub fn read<T: Json + Owned>(fields: Fields, name: Str) -> T? {
  json.try_decode<T>(try fields.get(name))
}

fn fields_of(text: Str) -> Fields? {
  members = try json.try_decode<Map<Text, RawJson>>(text)
  Map.of_pairs(members.map((name, value) => (copy name, value.json())))
}

// Text that isn't JSON any more is searched for the names, as the page writes them.
fn scraps_of(text: Str) -> Parts {
  var parts = Parts { fields: Fields() }
  for name in ["current", "is_on_walk_ins"] {
    if between(text, "\"{name}\":", ",") is some(value) { parts.fields[name] = value }
  }

  for name in ["opened", "changed"] {
    if between(text, "\"{name}\":", "]") is some(items) { parts.fields[name] = "{items}]" }
  }

  pieces = text.split_text(`":{"played":`).list()
  for i in 1..pieces.size {
    key = pieces[i - 1].cut_last('"').1 else continue
    edit game = parts.games.get_or_insert(key, Fields())
    game["played"] = pieces[i].cut_text(`,"best_stars":`).0
    if between(pieces[i], `"best_stars":`, "}") is some(stars) { game["best_stars"] = stars }
  }

  parts
}

fn between(text: Str, opening: Str, closing: Str) -> Str? {
  (try text.cut_text(opening).1).cut_text(closing).0
}

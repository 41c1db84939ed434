// Keeps what it can of a damaged save. The text is taken apart before any value is read, so that
// one bad value can't spoil the others.
import json { Json, RawJson }
import ../rules/moves { Move }
import ../rules/orders { Order }
import ../rules/presents { Present }
import ./progress { Progress, Work }

// The members of a JSON object, each as it was written.
type Fields = Map<Text, Text>

data Parts { fields: Fields, games: Map<Text, Fields> = Map() }

pub fn salvaged(text: Str) -> Progress {
  Parts { fields, games } = parts_of(text)
  var work = Map<Text, Work>()
  for key, game in games {
    work[key] = Work {
      played: read<List<Move>>(game, "played") else [],
      best_stars: read<Int>(game, "best_stars") else 0,
    }
  }

  Progress {
    current: read<Present>(fields, "current") else :calf,
    work,
    is_on_walk_ins: read<Bool>(fields, "is_on_walk_ins") else false,
    opened: read<List<Order>>(fields, "opened") else [],
    changed: read<List<Order>>(fields, "changed") else [],
    is_damaged: true,
  }
}

fn parts_of(text: Str) -> Parts {
  var parts = Parts { fields: fields_of(text) else return scraps_of(text) }
  games = fields_of(parts.fields.get("work") else "") else return scraps_of(text)
  for key, game in games { parts.games[key] = fields_of(game) else continue }

  parts
}

fn read<T: Json + Owned>(fields: Fields, name: Str) -> T? {
  json.try_decode<T>(try fields.get(name))
}

fn fields_of(text: Str) -> Fields? {
  members = try json.try_decode<Map<Text, RawJson>>(text)
  Map.of_pairs(members.map((name, value) => (copy name, value.json())))
}

// Text that isn't JSON any more is searched for the names, as the page writes them.
fn scraps_of(text: Str) -> Parts {
  var parts = Parts { fields: Fields() }
  for name in ["current", "is_on_walk_ins"] {
    if between(text, "\"{name}\":", ",") is some(value) { parts.fields[name] = value }
  }

  for name in ["opened", "changed"] {
    if between(text, "\"{name}\":", "]") is some(items) { parts.fields[name] = "{items}]" }
  }

  pieces = text.split_text(`":{"played":`).list()
  for i in 1..pieces.size {
    key = pieces[i - 1].cut_last('"').1 else continue
    edit game = parts.games.get_or_insert(key, Fields())
    game["played"] = pieces[i].cut_text(`,"best_stars":`).0
    if between(pieces[i], `"best_stars":`, "}") is some(stars) { game["best_stars"] = stars }
  }

  parts
}

fn between(text: Str, opening: Str, closing: Str) -> Str? {
  (try text.cut_text(opening).1).cut_text(closing).0
}

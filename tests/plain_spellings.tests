// A slow, plain reading of what README.md says about spellings, which shares no code with the
// package. Like plain.tests, it works on a schema's JSON, in which a version is one digit.

import json { Tree }
import ./plain { Reader, member, members, parts_of, step, text_at }

// A choice, a case, a field or a tag, as one version sees it. Only a field has a longer path.
data Thing { name: Tree, path: List<Tree>, is_had: Bool, json: Tree }

pub data WrongShape { place: Text }

fn thing(reader: Reader, name: Tree, json: Tree, key: Str, is_had: Bool) -> Thing {
  saved = members(member(json, key)).first_where(entry => entry.0.contains(reader.version))?.1
  spelling = if is_had { saved else name } else { name }
  path: List<Tree> = if spelling is :list(names) { names } else { [spelling] }
  Thing { name, path, is_had, json }
}

// Returns a type's choices, or its cases.
fn options(reader: Reader, type: Tree) -> List<Thing> {
  choices = parts_of(member(type, "choices") else Tree.null)
    .map(((_, choice)) => (member(choice, "value") else panic("it's in its long form"), choice))
  cases = members(member(type, "cases")).map(((name, case)) => (Tree.text(name), case))
  (choices + cases).map(((name, json)) => thing(reader, name, json, "saved_as", reader.has(json)))
}

fn tag_of(reader: Reader, variant: Tree) -> Thing {
  thing(reader, :text(text_at(variant, "tag")), variant, "tag_saved_as", true)
}

fn listed_fields(reader: Reader, owner: Tree, is_had: Bool) -> List<Thing> {
  members(member(owner, "fields")).map(
    ((name, field)) => thing(reader, :text(name), field, "saved_as", is_had and reader.has(field))
  )
}

// Returns an object's fields, or a variant's in one case, with the tag.
fn all_fields(reader: Reader, type: Tree, case: Thing?) -> List<Thing> {
  shared = listed_fields(reader, type, true)
  chosen = case else return shared
  fields = [tag_of(reader, type)] + shared + listed_fields(reader, chosen.json, chosen.is_had)
  if chosen.is_had or are_apart(fields) { return fields }

  // NOTES.md has this rule, for a version that has none of the cases.
  fields.map(field => Thing { ..field, path: [field.name] })
}

fn begins(path: [Tree], start: [Tree]) -> Bool { path.first_items(start.size) == start }

fn are_apart(things: [Thing]) -> Bool {
  had = things.filter(each => each.is_had)
  had.all(one => had.count(other => begins(other.path, one.path)) == 1)
}

// Whether the version spells two of this type's own things alike, apart from any inside them.
pub fn has_clash(reader: Reader, type: Tree) -> Bool {
  all = options(reader, type)
  if not are_apart(all) { return true }
  if type.get("cases") is none { return not are_apart(all_fields(reader, type, none)) }
  all.any(case => case.is_had and not are_apart(all_fields(reader, type, case)))
}

fn text_of(name: Tree) -> Text { name.as_text() else panic("a name is a text") }

fn rebuilt(value: Tree, parts: [(Text, Tree)]) -> Tree {
  if value is :list(_) { return :list(parts.map(part => part.1)) }
  json.from_members(parts.map(part => (part.0[..], part.1)))
}

// Spells a value as the version would. What it lacks keeps the schema's name.
pub fn spelled(reader: Reader, named: Tree, value: Tree) -> Tree {
  type = reader.resolved(named)
  if member(type, "items") is some(item_type) {
    return rebuilt(
      value,
      parts_of(value).map(((key, item)) => (key, spelled(reader, item_type, item))),
    )
  }

  name = if type.get("tag") is none {
    value
  } else {
    Tree.text(text_at(value, text_at(type, "tag")))
  }

  option = options(reader, type).first_where(each => each.name == name)
  if value is not :object(_) {
    return if option is some(choice) { choice.path[0] } else { value }
  }

  fields = all_fields(reader, type, option)
  grouped(parts_of(value).map(((key, part)) => {
    at = fields.find_where(field => field.name == :text(key)) else panic("it's one of the fields")
    saved = if option is some(case) and at == 0 {
      case.path[0]
    } else {
      spelled(reader, fields[at].json, part)
    }

    (fields[at].path, saved)
  }))
}

fn grouped(entries: [(List<Tree>, Tree)]) -> Tree {
  rebuilt(:null, Set.of(entries.map(entry => text_of(entry.0[0]))).keys().map(name => {
    inside = entries
      .filter(entry => text_of(entry.0[0]) == name)
      .map(((path, value)) => (copy path[1..], value))
    (
      name,
      if inside[0].0.is_empty() {
        inside[0].1
      } else {
        grouped(inside.filter(entry => not entry.0.is_empty()))
      },
    )
  }))
}

// Returns the position of what the version means by this path, unless it means a group or nothing.
fn find(things: [Thing], path: [Tree]) -> Size? {
  is_taken = things.any(each => each.is_had and begins(each.path, path))
  things.find_where(each => each.path == path and each.is_had == is_taken)
}

// Gives a file the schema's names, and takes away its groups.
pub fn unspelled(reader: Reader, named: Tree, file: Tree, place: Str = "") -> Tree
    fails WrongShape {
  type = reader.resolved(named)
  all = options(reader, type)
  match (text_at(type, "type"), file) {
    ("number", :number(number))
      if reader.factor(type) is not none and number.source.has('.') => fail WrongShape { place }
    ("boolean", :bool(_)) | ("number", :number(_)) | ("text", :text(_)) => file
    ("integer", :number(number)) if not number.source.has('.') => file
    ("choice", _) => all[find(all, [file]) else fail WrongShape { place }].name
    ("list", :list(_)) | ("map", :object(_)) => {
      item_type = member(type, "items") else panic("it has items")
      items = if file is :list(_) {
        parts_of(file)
      } else {
        parts_of(file).sorted_by(entry => entry.0[..])
      }

      rebuilt(
        file,
        items.map(((key, item)) => (key, unspelled(reader, item_type, item, place + step(key)))),
      )
    }
    ("object", :object(_)) => rebuilt(file, ungrouped(reader, type, none, file, [], place))
    ("variant", :object(_)) => {
      tag = text_of(all_fields(reader, type, all[0])[0].path[0])
      at = find(all, [member(file, tag) else Tree.null])
        else fail WrongShape { place: place + step(tag) }
      rebuilt(file, ungrouped(reader, type, all[at], file, [], place))
    }
    else => fail WrongShape { place }
  }
}

fn ungrouped(
  reader: Reader,
  type: Tree,
  case: Thing?,
  object: Tree,
  groups: [Tree],
  place: Str,
) -> List<(Text, Tree)> fails WrongShape {
  fields = all_fields(reader, type, case)
  var parts = List<(Text, Tree)>()
  for (name, part) in parts_of(object) {
    (path, inner_place) = (groups + [Tree.text(name)], place + step(name))
    if find(fields, path) is some(at) {
      value = if case is some(chosen) and at == 0 {
        chosen.name
      } else {
        unspelled(reader, fields[at].json, part, inner_place)
      }

      parts.push((text_of(fields[at].name), value))
    } else if part is :object(_) and fields.any(field => begins(field.path, path)) {
      parts.append(ungrouped(reader, type, case, part, path, inner_place))
    } else {
      fail WrongShape { place: inner_place }
    }
  }

  parts
}

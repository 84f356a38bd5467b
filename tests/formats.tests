// Makes up formats of any shape, and values of them. There are few values, so that they often
// coincide with a default or the edge of a bound.

import json { Tree }
import random { Rng }
import ./helpers { parsed }
import ./plain {
  Reader, fields_of, member, members, object_of, parts_of, passes, step, text_at, type_of_part,
  versions,
}

pub data Format { types: Tree, root: Tree }

pub fn Format.json(self) -> Text {
  names = Tree.list(versions.map(name => Tree.text(name)))
  object_of([("versions", names), ("types", @types), ("root", @root)]).json()
}

pub type Maker { rng: Rng, has_units: Bool, types: Tree = object_of([]) }

pub fn Maker.new(seed: u64, has_units: Bool = false) -> Maker {
  Maker { rng: random.new(seed), has_units }
}

pub fn Maker.format(edit self) -> Format {
  _ = @types.put("leaf", @type(1))

  // The link is added last, and has no default, so no default can contain itself.
  var node = @object(1)
  link = parsed(`{"type": "node", "optional": "1,2,3,4"}`)
  _ = node.put_at(["fields", "next"], @annotated(link))
  _ = @types.put("node", node)
  _ = @types.put("node", @combined(node))

  root = if @rng.chance(0.8) { @object(2) } else { @type(2) }
  Format { types: @types, root }
}

fn Maker.pick(edit self, words: Str) -> Text {
  @rng.choice(words.words().list()) else panic("there's a word")
}

fn Maker.set(edit self, chance: F64) -> Tree {
  :text(versions.filter(_ => @rng.chance(chance)).join(","))
}

fn Maker.annotated(edit self, take tree: Tree, chance: F64 = 0.85) -> Tree {
  _ = tree.put("in", @set(chance))
  _ = tree.put("feature", :text(@pick("p q r s t")))
  tree
}

fn Maker.type(edit self, depth: Int) -> Tree {
  names = members(@types).map(named => named.0).join(" ")
  nesting = if depth > 0 { "list map object variant" } else { "" }
  numbers = if @has_units { "number ".repeat(5) } else { "number" }
  name = @pick("boolean integer {numbers} text choice {names} {nesting} {nesting}")
  if name == "object" { return @object(depth) }

  var type = object_of([("type", :text(name))])
  match name {
    "number" if @has_units => {
      factors = versions
        .filter(_ => @rng.chance(0.6))
        .map(version => (version, parsed(@pick("10 10 100 1000"))))
      _ = type.put("saved_times", object_of(factors))
    }
    "choice" => {
      choices = [`"a"`, "1", "null"].map(value => @annotated(object_of([("value", parsed(value))])))
      _ = type.put("choices", :list(choices))
    }
    "list" | "map" => _ = type.put("items", @type(depth - 1))
    "variant" => {
      _ = type.put("tag", :text("k/"))
      _ = type.put("fields", @fields(["shared"], depth))
      cases = ["x", "y"].map(case => {
        (Text(case), @annotated(object_of([("fields", @fields(["a", case], depth))])))
      })

      _ = type.put("cases", object_of(cases))
      type = @combined(type)
    }
    else => {}
  }

  if bounds_for(name) != "" { _ = type.put("limits", @limits(type)) }
  type
}

fn Maker.object(edit self, depth: Int) -> Tree {
  @combined(object_of([("type", :text("object")), ("fields", @fields(["a", "b", "c~/"], depth))]))
}

// Gives an object, a variant or its cases some combinations. One value meets all the conditions of
// each, so the package has no reason to refuse it.
fn Maker.combined(edit self, take type: Tree) -> Tree {
  for _ in 0..@rng.below(3) {
    witness = @value(type)
    conditions = List
      .filled_by(1 + @rng.below(2), _ => @condition(type, witness, ""))
      .filter(condition => condition.0 != "")
      .map(((path, tests)) => (Text(path[1..]), tests))
    if conditions.is_empty() { continue }

    case = text_at(witness, "k/")
    var path: List<Str> = if case != "" and @rng.chance(0.5) { ["cases", case] } else { [] }
    path.push("combinations")
    combination = @annotated(object_of([("when", object_of(conditions))]), 0.6)
    if not type.push_at(path, combination) { _ = type.put_at(path, :list([combination])) }
  }

  type
}

// Goes on from `path` to some place in the value, and returns that path with tests that it passes.
fn Maker.condition(edit self, named: Tree, value: Tree, path: Str) -> (Text, Tree) {
  type = Reader { types: @types, version: "1" }.resolved(named)
  if path == "" or @rng.chance(0.75) {
    left_out = fields_of(type, value).filter(field => value.get(field.0) is none)
    if @rng.chance(0.25) and @rng.choice(left_out) is some((name, field)) {
      inside = @rng.choice(members(member(field, "fields"))).map(inner => step(inner.0)) else ""
      return ("{path}{step(name)}{inside}", parsed(`{"present": false}`))
    }

    if @rng.choice(parts_of(value)) is some((name, part)) {
      longer = path + if type.get("items") is none { step(name) } else { "/*" }
      inner = type_of_part(type, value, name) else return (longer, object_of([("is", part)]))
      return @condition(inner, part, longer)
    }
  }

  (path, @tests(type, value))
}

fn Maker.tests(edit self, type: Tree, value: Tree) -> Tree {
  comparisons = if value is :list(_) | :object(_) { "" } else { "is is is_not is_not" }
  var tests = List<(Text, Tree)>()
  for _ in 0..4 {
    key = @pick("present {comparisons} {bounds_for(text_at(type, "type"))}")
    operand: Tree = match key {
      "present" => :bool(true)
      "is" | "is_not" => if @rng.chance(0.5) {
        @value(type)
      } else {
        :list([@value(type), @value(type)])
      }
      else => @amount()
    }

    if passes(value, key, operand) { tests.push((key, operand)) }
  }

  if tests.is_empty() { parsed(`{"present": true}`) } else { object_of(tests) }
}

fn bounds_for(type_name: Str) -> Str {
  match type_name {
    "integer" | "number" => "min max above below max_places"
    "text" => "min_chars max_chars min_bytes max_bytes"
    "list" | "map" => "min_items max_items"
    else => ""
  }
}

// One value keeps all the limits, so they never contradict each other.
fn Maker.limits(edit self, type: Tree) -> Tree {
  witness = @value(type)
  var limits = List<Tree>()
  for _ in 0..2 {
    var bounds = List.filled_by(2, _ => (@pick(bounds_for(text_at(type, "type"))), @amount()))
    bounds.retain(((key, amount)) => passes(witness, key, amount))
    if not bounds.is_empty() { limits.push(@annotated(object_of(bounds), 0.3)) }
  }

  :list(limits)
}

fn Maker.amount(edit self) -> Tree { parsed(@pick("0 1 2")) }

fn Maker.fields(edit self, names: [Str], depth: Int) -> Tree {
  chosen = names.filter(_ => @rng.chance(0.65))
  object_of(chosen.map(name => (Text(name), @field(depth - 1))))
}

fn Maker.field(edit self, depth: Int) -> Tree {
  var field = @annotated(@type(depth), 0.75), optional = List<Text>(), value = @value(field)
  if member(field, "saved_times") is some(factors) {
    present_in = text_at(field, "in")
    _ = field.put(
      "saved_times",
      object_of(members(factors).filter(entry => present_in.contains(entry.0))),
    )
  }

  for key in ["default_by_version", "fixed_by_version"] { _ = field.put(key, object_of([])) }
  for version in versions {
    reader = Reader { types: @types, version }
    if @rng.chance(0.4) {
      if @rng.chance(0.7) { optional.push(version) }
      continue
    }

    if @rng.chance(0.4) { value = @value(field) }
    is_allowed = reader.filled(field, value) is some(meant) and reader.can_imply(field, meant)

    // Now and then, a version is given a value that it doesn't allow, or that isn't complete.
    if is_allowed or @rng.chance(0.08) {
      key = if reader.has(field) { "default_by_version" } else { "fixed_by_version" }
      _ = field.put_at([key, version], value)
    }
  }

  _ = field.put("optional", :text(optional.join(",")))
  field
}

// Returns a value of the type, with some of its fields left out.
pub fn Maker.value(edit self, named: Tree) -> Tree {
  type = Reader { types: @types, version: "1" }.resolved(named)
  item = member(type, "items") else Tree.null
  match text_at(type, "type") {
    "boolean" => parsed(@pick("true false"))
    "integer" => parsed(@pick("0 1 2"))
    "number" => parsed(@pick("0 0.5 1 1.25 2" + if @has_units { " -0.125" } else { "" }))
    "text" => parsed(@pick(`"" "a" "é" "ab"`))
    "choice" => parsed(@pick(`"a" 1 null`))
    "list" => :list(List.filled_by(@rng.below(3), _ => @value(item)))
    "map" => {
      keys = ["~/", "z"].filter(_ => @rng.chance(0.5))
      object_of(keys.map(key => (Text(key), @value(item))))
    }
    else => {
      var parts = List<(Text, Tree)>()
      if type.get("tag") is some(:text(tag)) { parts.push((tag, :text(@pick("x y")))) }
      for (name, field) in fields_of(type, object_of(parts)) {
        if @rng.chance(if name == "next" { 0.3 } else { 0.65 }) {
          parts.push((name, @value(field)))
        }
      }

      object_of(parts)
    }
  }
}

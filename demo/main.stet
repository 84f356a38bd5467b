// A drawing program that saves each picture in the oldest version of its format that can hold it.

import json
import oldestfit { Schema }

const schema_json: [u8] = embed "drawing.schema.json"

fn save(schema: Schema, title: Str, picture: json.Tree) {
  report = schema.examine(picture)
  Console.print(title)
  print_list("Fits", report.suitable)
  print_list("Forcing a newer version", report.forcing_newer)
  print_list("Ruling out a later one", report.ruling_out_later)
  for version in schema.versions() {
    for obstacle in report.obstacles(version) { Console.print("  Not {version}: {obstacle}") }
  }

  oldest = report.oldest() else return Console.print("  No version can hold it.")
  Console.print("  Saved as {oldest}: {report.write(oldest).json()}")
}

fn print_list(heading: Str, names: [Text]) {
  if not names.is_empty() { Console.print("  {heading}: {names.join(", ")}") }
}

fn main() {
  schema = Schema.parse(schema_json)

  // A saved file leans on its version's defaults, so it's read as that version.
  var picture = schema.read(json.parse(`{"width": 800, "shapes": [{"kind": "box"}]}`).tree(), "3.0")
  save(schema, "A picture from version 3.0", picture)

  _ = picture.put("gamma", json.from_float(2.2))
  _ = picture.put("compression", json.from_text("lzw"))
  save(schema, "With gamma 2.2, and compressed", picture)

  _ = picture.push_at(["shapes"], json.parse(`{"kind": "box", "opacity": 0.5}`).tree())
  save(schema, "With a translucent box", picture)
}

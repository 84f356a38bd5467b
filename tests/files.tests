import oldestfit { DoesNotFit, Schema, UnknownVersion }
import ./helpers { fits, read_as, schema_of, write }

fn pages() -> Schema {
  schema_of(`
    "width": {"type": "integer", "limits": [{"in": "1", "max": 99}]},
    "dpi": {"type": "number", "in": "2..", "fixed": 72, "default_by_version": {"2": 72, "3": 96}}
    `)
}

test "a field is left out only where the version implies its value" {
  (version, file) = each(
    ("1", `{"width":5}`),
    ("2", `{"width":5}`),
    ("3", `{"width":5,"dpi":72}`),
    ("4", `{"width":5,"dpi":72}`),
  )

  expect write(pages(), `{"dpi": 72.0, "width": 5}`, version) == file
  expect read_as(pages(), file, version) == `{"width":5,"dpi":72}`
}

test "the same file can mean different documents, which fit different versions" {
  expect fits(pages(), read_as(pages(), `{"width": 5}`, "2")) == "1 2 3 4"
  expect fits(pages(), read_as(pages(), `{"width": 5}`, "3")) == "2 3 4"
}

test "nothing is written or read in a version that can't hold it" {
  expect write(pages(), `{"width": 5, "dpi": 96}`, "1") fails DoesNotFit { version: "1", .. }
  expect read_as(pages(), `{"width": 5, "dpi": 96}`, "1") fails DoesNotFit { .. }
  expect read_as(pages(), `{"width": 5}`, "4") fails DoesNotFit { .. }
  expect read_as(pages(), `{"width": 5}`, "9") fails UnknownVersion { name: "9" }

  message = write(pages(), `{"width": 100, "dpi": 96}`, "1") catch e { "{e}" }
  expect message == "in version 1, /width must be at most 99 (width max 99), and 1 more"
}

test "a file may spell out its version's fixed behavior" {
  expect read_as(pages(), `{"width": 5, "dpi": 72}`, "1") == `{"width":5,"dpi":72}`
}

test "an object that differs from its default is written, even if it's then empty" {
  schema = schema_of(`
    "edge": {"type": "object", "default": {"size": 2}, "fields": {"size": {"type": "integer", "default": 1}}}
    `)

  expect write(schema, `{"edge": {"size": 2}}`, "1") == "\{}"
  expect write(schema, `{"edge": {"size": 1}}`, "1") == `{"edge":{}}`
  expect read_as(schema, `{"edge": {}}`, "1") == `{"edge":{"size":1}}`
}

test "fields are left out inside lists, maps and variants" {
  schema = schema_of(`
    "all": {"type": "list", "items": {"type": "map", "items": {"type": "variant", "tag": "t", "cases": {
      "dot": {"fields": {"ink": {"type": "choice", "choices": [null, true], "default": true}}}
    }}}}
    `)

  document = `{"all":[{"a":{"t":"dot","ink":true},"b":{"t":"dot","ink":null}}]}`
  file = `{"all":[{"a":{"t":"dot"},"b":{"t":"dot","ink":null}}]}`
  expect write(schema, document, "1") == file and read_as(schema, file, "1") == document
}

// The laws that tie a report to the files that could really be saved. This file is only here for
// its proofs, and the package's users can't import it.

import ./src/files
import ./src/fit
import ./src/meaning { can_hold, stands_for }
import ./src/model { Model, TypeId, Value }
import ./src/versions { Version }

// Where nothing is in the way, saving a document and reading it back changes nothing.
pub fn keeps_its_meaning(model: Model, document: Value, version: Version) -> Bool {
  claim result

  if not fit.find_obstacles(model, document, version).is_empty() { return true }
  file = files.translate(model, model.root, document, version, :to_file)
  files.translate(model, model.root, file, version, :from_file) == document
}

// A version is never turned down if any file of it, however it's written, means the document.
pub proof fn no_version_is_missed(model: Model, file: Value, document: Value, version: Version) {
  require stands_for(model, model.root, file, document, version)
  claim fit.find_obstacles(model, document, version).is_empty()

  holds_what_it_reads(model, model.root, file, document, version)
}

proof fn holds_what_it_reads(
  model: Model,
  id: TypeId,
  file: Value,
  document: Value,
  version: Version,
) {
  require stands_for(model, id, file, document, version)
  claim can_hold(model, id, document, version)

  match (model.types[id].kind, file, document) {
    (:list(item_id), :list(written), :list(items))
        | (:map(item_id), :map(_, written), :map(_, items)) => {
      prove every at, item in written { can_hold(model, item_id, items[at], version) } by {
        holds_what_it_reads(model, item_id, item, items[at], version)
      }
    }
    (:object(fields), :object(written), :object(values)) => {
      prove every at, inner in written {
        if inner is not :absent { can_hold(model, fields[at].type_id, values[at], version) }
      } by {
        if inner is not :absent {
          holds_what_it_reads(model, fields[at].type_id, inner, values[at], version)
        }
      }
    }
    (:variant(_, cases), :case(at, written), :case(_, object)) => {
      holds_what_it_reads(model, cases[at].type_id, written, object, version)
    }
    else => {}
  }
}

// The laws that tie a report to the files that could really be saved. This file is only here for
// its proofs, and the package's users can't import it.

import ./src/files
import ./src/fit
import ./src/meaning { holds_what_it_reads, stands_for }
import ./src/model { Model, Value }
import ./src/versions { Version }

// Where nothing is in the way, saving a document and reading it back changes nothing.
pub fn keeps_its_meaning(model: Model, document: Value, version: Version) -> Bool {
  claim result

  if not fit.find_obstacles(model, model.root, document, version).is_empty() { return true }
  file = files.translate(model, model.root, document, version, :to_file)
  files.translate(model, model.root, file, version, :from_file) == document
}

// A version is never turned down if any file of it, however it's written, means the document.
pub proof fn no_version_is_missed(model: Model, file: Value, document: Value, version: Version) {
  require stands_for(model, model.root, file, document, version)
  claim fit.find_obstacles(model, model.root, document, version).is_empty()

  holds_what_it_reads(model, model.root, file, document, version)
}

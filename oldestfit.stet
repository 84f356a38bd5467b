// Finds which versions of a file format can hold a document, and what stands in the way of the
// rest.

pub module

import json { Tree }
import ./src/bounds
import ./src/decoding { decode }
import ./src/depth { is_within_limit, too_deep }
import ./src/encoding { encode }
import ./src/features { Blockers }
import ./src/files
import ./src/fit
import ./src/load
import ./src/meaning {
  allows_what_it_implies, can_hold, first_is_oldest, forces_newer, holds_what_it_reads,
  is_allowed_throughout, is_first_fit, is_hidden, is_in_the_way, is_oldest, names_that_hold,
  nothing_escapes, rules_out_later, stands_for,
}
import ./src/model { Model, Value }
import ./src/obstacle
import ./src/problems
import ./src/versions { Version }

pub type Obstacle = obstacle.Obstacle
pub type Reason = obstacle.Reason
pub type Bound = bounds.Bound
pub type BoundKind = bounds.BoundKind
pub type Amount = bounds.Amount
pub type Measure = bounds.Measure

pub type InvalidSchema = problems.InvalidSchema
pub type InvalidDocument = problems.InvalidDocument
pub type UnknownVersion = problems.UnknownVersion
pub type DoesNotFit = problems.DoesNotFit

// Every version of one format.
pub type Schema { model: Frozen<Model> }
  claim allows_what_it_implies(@model)

// Reads a schema from JSON text, in the notation that README.md describes.
pub fn Schema.parse(source: [u8]) -> Schema fails InvalidSchema {
  Schema { model: Frozen.of(load.load(source)) }
}

// Returns the names of all the format's versions, oldest first.
pub fn Schema.versions(self) -> [Text] { @model.versions }

// Finds the versions that can hold a document. The document has to state all that it means: a field
// that it leaves out has no value, and doesn't take any version's default. For a saved file,
// call `read` first.
pub fn Schema.examine(self, document: Tree) -> Report fails InvalidDocument {
  claim if decode(@model, @model.root, document) returns _ { succeeds }
  claim if succeeds {
    identical(result.model, @model) and result.document == decode(@model, @model.root, document)
  }

  claim if succeeds {
    every feature: Text {
      result.forcing_newer.has(feature) == forces_newer(@model, result.document, feature)
    }
  }

  claim if succeeds {
    every feature: Text {
      result.ruling_out_later.has(feature) == rules_out_later(@model, result.document, feature)
    }
  }

  claim if succeeds {
    result.forcing_newer.all_distinct(name => name)
      and result.ruling_out_later.all_distinct(name => name)
  }

  value = decode(@model, @model.root, document)
  var suitable = List<Text>(), oldest: Version? = none, blockers = Blockers()
  for version, name in @model.versions {
    invariant blockers.count == version
    invariant every feature: Text, earlier: Version {
      blockers.blocks(feature, earlier)
        == (earlier < version and is_in_the_way(@model, value, feature, earlier))
    }

    invariant every feature: Text, other: Version {
      blockers.hides(feature, other) == is_hidden(@model, value, feature, other, version)
    }

    invariant if oldest is some(first) {
      first < version and is_first_fit(@model, value, first)
    } else {
      every earlier in 0..version { not can_hold(@model, @model.root, value, earlier) }
    }

    obstacles = fit.find_obstacles(@model, @model.root, value, version)
    blockers.record(obstacles)
    if obstacles.is_empty() {
      suitable.push(name)
      oldest = oldest else version
    }
  }

  (forcing_newer, ruling_out_later) = blockers.split(oldest)
  Report { suitable, forcing_newer, ruling_out_later, model: @model, document: value }
}

// Returns the document that a file of this version stands for, with that version's defaults and
// fixed behavior filled in. The file has the version's spellings, and the document has the schema's
// names. Fails if that document is too deep, or if the version can't hold it.
pub fn Schema.read(self, file: Tree, version: Str) -> Tree
    fails InvalidDocument | UnknownVersion | DoesNotFit {
  spec model = @model
  spec root = model.root
  spec at = position_of(model, version)
  spec saved = decode(model, root, file, at)
  spec filled_in = files.translate(model, root, saved, at, :from_file)

  // A legal file is read as what it stands for, and is only refused if that's too deep.
  claim if model.versions.has(version) and saved succeeds {
    every meant: Value {
      if stands_for(model, root, saved, meant, at) and is_within_limit(meant) {
        succeeds and result == encode(model, root, meant)
      }
    }
  }

  // Whatever the file, what's returned is a document that the version can hold, within the limit.
  claim if succeeds {
    can_hold(model, root, filled_in, at)
      and is_within_limit(filled_in)
      and result == encode(model, root, filled_in)
  }

  position = position_of(@model, version)
  written = decode(@model, @model.root, file, position)
  document = files.translate(@model, @model.root, written, position, :from_file)
  prove if stands_for(@model, @model.root, written, document, position) {
    can_hold(@model, @model.root, document, position)
  } by {
    holds_what_it_reads(@model, @model.root, written, document, position)
  }

  // What was filled in can make the document deeper than its file.
  if not is_within_limit(document) { fail too_deep() }
  ensure_fit(@model, document, position)
  encode(@model, @model.root, document)
}

// How one document stands with each version.
pub type Report {
  // The versions that can hold the document, oldest first. There may be gaps between them.
  pub readonly suitable: List<Text>,
  // The features that are in the way of a version before the oldest suitable one.
  pub readonly forcing_newer: List<Text>,
  // The features that are in the way of a version after it.
  pub readonly ruling_out_later: List<Text>,
  model: Frozen<Model>,
  document: Value,
}
  claim allows_what_it_implies(@model)
  claim @suitable == names_that_hold(@model, @document, @model.versions.size)

// Returns the oldest version that can hold the document, or none if no version can.
pub fn Report.oldest(self) -> Text? {
  claim is_oldest(result, @model, @document, @model.versions.size)

  proof first_is_oldest(@model, @document, @model.versions.size)
  @suitable.first()
}

// Returns all that would have to change for this version to hold the document. It's worked out on
// each call, since keeping every version's list could take many times the document's memory.
pub fn Report.obstacles(self, version: Str) -> List<Obstacle> fails UnknownVersion {
  claim fails == not @model.versions.has(version)
  claim if succeeds {
    result.is_empty() == can_hold(@model, @model.root, @document, position_of(@model, version))
  }

  // These are the obstacles that the two lists of features come from.
  claim if succeeds {
    every feature: Text {
      (any obstacle in result { obstacle.feature == feature })
        == is_in_the_way(@model, @document, feature, position_of(@model, version))
    }
  }

  fit.find_obstacles(@model, @model.root, @document, position_of(@model, version))
}

// Returns the file that says this document in this version's spellings. It leaves out each field
// whose value is the version's default or fixed behavior. Fails unless the version is suitable.
pub fn Report.write(self, version: Str) -> Tree fails UnknownVersion | DoesNotFit {
  spec model = @model
  spec root = model.root
  spec at = position_of(model, version)

  claim succeeds == (model.versions.has(version) and can_hold(model, root, @document, at))

  // What's written is a legal file that stands for the document.
  claim if succeeds {
    any saved: Value {
      stands_for(model, root, saved, @document, at) and result == encode(model, root, saved, at)
    }
  }

  // No version is given a choice that it lacks or a value past its limits, even by a default.
  claim if succeeds { is_allowed_throughout(model, root, @document, at) }

  position = position_of(@model, version)
  ensure_fit(@model, @document, position)
  proof nothing_escapes(@model, @model.root, @document, position, :written)
  file = files.translate(@model, @model.root, @document, position, :to_file)
  encode(@model, @model.root, file, position)
}

fn ensure_fit(model: Model, document: Value, version: Version) {
  obstacles = fit.find_obstacles(model, model.root, document, version)
  if not obstacles.is_empty() {
    fail DoesNotFit { version: model.versions[version], obstacles }
  }
}

fn position_of(model: Model, name: Str) -> Version {
  claim if succeeds { model.versions[result] == name } else { not model.versions.has(name) }

  model.versions.find_where(each => each == name) else fail UnknownVersion { name }
}

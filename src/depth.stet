// The limit on how deeply a document may be nested.

import ./model { Value }
import ./problems { InvalidDocument, refusal }

// Every walk over a Value recurses, so this keeps them all within the stack. JavaScript has the
// least, and Node 22 runs out at about 430 levels of variants in groups. test/depth.py tries it.
pub const max_levels = 250

pub fn too_deep() -> InvalidDocument { refusal("is nested more than {max_levels} levels deep") }

pub fn is_within_limit(document: Value) -> Bool { has_depth_within(document, max_levels) }

// A case's object is at its variant's level.
fn has_depth_within(value: Value, levels: Int) -> Bool {
  levels > 0 and match value {
    :null | :bool(_) | :number(_) | :text(_) => true
    :list(items) | :map(_, items) => items.all(item => has_depth_within(item, levels - 1))
    :object(values) => values.entries.all(entry => has_depth_within(entry.value, levels - 1))
    :case(_, object) => has_depth_within(object, levels)
  }
}

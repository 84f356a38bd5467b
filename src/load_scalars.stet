// Reads the single values that a schema gives.

import decimal { Unbounded }
import json { Node }
import ./decoding { decode_scalar }
import ./model { Value }
import ./numbers
import ./problems { InvalidDocument, mistake_at }

// Reads a choice, a choice's spelling, or a value to compare with.
pub fn read_scalar(node: Node) -> Value {
  if node.value() is :missing { fail mistake_at(node, "is needed") }
  value = decode_scalar(node.tree()) catch InvalidDocument(e) { fail mistake_at(node, e.reason) }

  value else fail mistake_at(node, "must be text, a number, true, false or null")
}

pub fn read_number(node: Node) -> Unbounded {
  :number(number) = node.tree() else fail mistake_at(node, "must be a number")
  numbers.from_json(number) catch e { fail mistake_at(node, e.reason) }
}

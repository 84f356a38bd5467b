# Notes

## Open questions
- **What does a document that leaves a field out mean?** The spec doesn't say. Here it means that
  the field has no value, and never "whatever the default is", since defaults differ by version. A
  saved file, which does lean on defaults, is first read as the version that wrote it.
- **Which versions does a feature "force" or "rule out" if nothing fits?** There's then no oldest
  version to count from, so each feature counts from the first version that it doesn't block.

## Rules that must always hold
1. My document means the same in every version that's reported as suitable.
2. No version that could hold my document is left out, even after a gap, so the oldest that's
   reported really is the oldest.
3. A field is left out of my file only if that version's default or fixed behavior is its value.
4. Every other version comes with the places that would have to change, and with no place that's
   fine as it is.
5. A schema that contradicts itself, or a document that isn't of the schema's shape, is refused.
   Nothing in it is guessed at or dropped.

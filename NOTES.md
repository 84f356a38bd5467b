# Notes

## Open questions
- **May a default or a fixed value break its own version's rules?** Here it may not, and the schema
  is refused (rule 5). It used to be let through, so a version with no zstd was said to hold zstd. The
  cost is that a special value, such as a default of 0 beside a `min` of 10, or a fixed value that
  only old versions had, has to be allowed in so many words. README.md shows how.
- **What does a document that leaves a field out mean?** The spec doesn't say. Here it means that
  the field has no value, and never "whatever the default is", since defaults differ by version. A
  saved file, which does lean on defaults, is first read as the version that wrote it.
- **Which versions does a feature "force" or "rule out" if nothing fits?** There's then no oldest
  version to count from, so each feature counts from the first version that it doesn't block. A
  version that lacks a field or a case around the feature is passed over, unless the feature blocks
  all the others. So a value that no version allows "forces a newer one" if its field was always
  there, and "rules out a later one" if its field came later. The alternative is a third list, of
  the features that no version can hold.
- **Should a document from a stranger have a limit on its places?** Each obstacle holds its whole
  place, so memory grows as the length of a map's key times the obstacles under it. A 125 KB document
  with a 50 KB key takes 1.2 GB to examine. Ordinary keys cost little. The alternative is to refuse
  long keys, or to give places that share their beginnings, which would change `Reason`.
- **Should the check for impossible conditions be complete?** It misses the cases that README.md
  lists. Such a schema loads, and its answers are right, but a mistyped combination never blocks a
  version. The alternative is a fuller search, and refusing a named type that nothing uses.

## Rules that must always hold
1. My document means the same in every version that's reported as suitable.
2. No version that could hold my document is left out, even after a gap, so the oldest that's
   reported really is the oldest.
3. A field is left out of my file only if that version's default or fixed behavior is its value.
4. Every other version comes with the places that would have to change, and with no place that's
   fine as it is.
5. A schema that contradicts itself, or a document that isn't of the schema's shape, is refused.
   Nothing in it is guessed at or dropped.

## Other rules
- Numbers are compared exactly, by value, so 1.0 is 1. They're written in one spelling, with an
  exponent only for a long run of zeros. One with an exponent of over 15 digits, as it's given or as
  it would be written, is refused.
- Fields are written in the schema's order, with a variant's tag first, and a map's entries by key.
- Null is a value only where it's one of a choice's. It doesn't stand for a missing field.
- A version that could never use a default or a fixed value, and doesn't allow it, simply doesn't
  have it.
- A combination counts a value even if a file would leave it out.
- `read` accepts a file that spells out a fixed value, since it has only one meaning.
- An object in a default or a fixed value takes that version's defaults for what it leaves out. The
  schema is refused if one of those is required, or if the default would contain itself, in a
  version that could use it.
- `optional` only concerns versions that have the field, and can't overlap a default.
- If a value differs from a version's fixed one, the place is that whole field, and not a part of it.
- A variant's tag is always written. A case that a version lacks is reported at the tag. The fields
  that all cases share are still judged, but the case's own fields and combinations aren't.
- In a condition, a field has no value if its object has none or it belongs to another case. It then
  passes only `"present": false`, and not `is_not`.
- A schema contradicts itself if no document could use one of its combinations, or if a version's
  limits on a type allow no value. A few such schemas aren't caught, and README.md lists them.
- A feature that the schema doesn't name is named by where it is, as in `page.width max 4096`.
- A version's name can't be blank, have "," or "..", or begin or end with "." or a space.
- A document may be nested 1,000 levels deep, to stay within the stack, and a schema's JSON 100. A
  condition's path can't lead deeper than a document goes.

# Notes

## Open questions
None.

## Rules that must always hold
1. My document means the same in every version that's reported as suitable. So a field is left out of
   my file only if that version's default or fixed behavior is its value.
2. No version that could hold my document is left out, even after a gap, so the oldest that's
   reported really is the oldest.
3. Every other version comes with the places that would have to change, and with no place that's
   fine as it is.
4. A schema that contradicts itself, or a document that isn't of the schema's shape, is refused, and
   nothing in it is guessed at or dropped. A schema contradicts itself if no document could use one of
   its combinations, or if a version's limits on a type allow no value. README.md lists the few such
   schemas that aren't caught. A combination that some document could use is never called impossible.
5. A file that's written has only its own version's spellings and units, and reads back in that version
   as the same document, however names were traded or grouped. Any document that I get by reading a
   file can be examined, suits that file's version, and can be written in it.
6. Spellings never change which versions suit my document, or its obstacles.
7. Multiplying and dividing by a factor are exact, however many digits a number has. Nothing is rounded.
8. Memory follows what my document holds. An optional field that an object doesn't have costs none.
9. No depth of document or file stops my program. Every build has the same limit, works up to it,
   and refuses what's past it.

## Other rules
### Values
- Numbers are compared exactly, by value, so 1.0 is 1. They're written in one spelling, with an
  exponent only for a long run of zeros. One with an exponent of over 15 digits, as it's given or as
  a document would have it written, is refused. If a factor would take an exponent past that, the
  point moves instead, as in `1000e999999999999999`.
- Null is a value only where it's one of a choice's. It doesn't stand for a missing field.
- In a condition, a field has no value if its object has none or it belongs to another case. It then
  passes only `"present": false`, and not `is_not`. A value that a file would leave out still counts.

### Defaults and fixed values
- An object in a default or a fixed value takes that version's defaults for what it leaves out. The
  schema is refused if one of those is required, or if the default would contain itself, in a version
  that reaches it.
- A version doesn't reach a default or a fixed value if it lacks the field or the case around it, or if
  nothing uses the type that it's in. If it can't complete that value or doesn't allow it, it simply
  doesn't have it. Limits don't count here, so a default inside a list has to suit a version even if
  that version keeps the list empty.
- `optional` only concerns versions that have the field, and can't overlap a default.

### Obstacles and features
- If a value differs from a version's fixed one, the place is that whole field, and not a part of it.
- A case that a version lacks is reported at the tag. The fields that all cases share are still judged,
  but the case's own fields and combinations aren't.
- If nothing fits, each feature counts from the first version that it doesn't block. A version that
  lacks a field or a case around the feature is passed over, unless the feature blocks all the
  others. So a value that no version allows "forces a newer one" if its field was always there, and
  "rules out a later one" if its field came later.
- A feature that the schema doesn't name is named by where it is, as in `page.width max 4096`. A schema
  can't name the feature of a number that's finer than a version's units.

### Files
- Fields are written in the schema's order, and a map's entries by key. A variant's tag is always
  written, and comes first. A group stands where the first field that's written inside it would.
- `read` accepts a file that spells out a fixed value, since it has only one meaning.
- For spellings and units, each thing goes by its own `in`, even inside a field that the version lacks.
  So a file that spells out a fixed value uses its version's spellings and units inside it, and two
  things can't be spelled alike even in a type that the version never reaches. The `in` of a
  `tag_saved_as` or a `saved_times` is the one that's written beside it, if its type is a field. A named
  type, an item or the root has none.
- A case that a version lacks is the exception: its own fields have the schema's names, whatever their
  `saved_as` says. A version that has none of a variant's cases may also spell its tag and shared fields
  alike. It then reads them by the schema's names, and no file with that variant fits it.
- A `saved_as` or a `saved_times` of `{}` changes nothing, and nor does a spelling that's the schema's
  name.

### Refusals
- Of two mistakes in a document or a file, the first in the JSON is named, but a map goes by its sorted
  keys, and a variant's tag comes first. If a file's document is too deep and doesn't fit its version
  either, `read` refuses it as too deep.
- A refusal's list of choices or cases has all that the version would read, in the schema's order.
  So it has those that the version lacks, unless their names are spellings of something else there.
- A file that has its tag under another version's name is refused at the place where the tag belongs.
- If two things would be spelled alike, the schema is refused at the `saved_as` or `tag_saved_as` of
  one of them.
- A schema isn't refused if a version's limits leave only numbers that are finer than its units.
- A version's name can't be blank, have "," or "..", or begin or end with "." or a space.
- A schema's JSON may be nested 100 levels deep, and may not repeat a key in an object. If it repeats
  several, the refusal names the one that's repeated first in the text.

# Reviews

## 2027-01-09, of 85c751b
I found one small bug, at the limit on depth. I found no wrong list of versions, no wrong file and no
panic.

### What I tried
- A model of my own, written from README.md and NOTES.md, on 20,000 generated schemas. They mixed
  recursive types, variants, defaults, fixed values, limits, combinations, spellings, groups and units.
  It agreed on which schemas are refused, on the versions, obstacles and written files of about 150,000
  documents, and on reading about 500,000 files. It didn't compare the two lists of features.
- By hand: -0, long numbers and exponents with units, null as a choice and as a spelling, odd names and
  map keys, mistakes in a schema, bounds that barely leave room, and both limits on depth.
- Time and memory, with a map of a million keys, 2,000 fields, 2,000 cases, 200 versions, and long
  lists at the bottom of deep groups.
- README.md's example in a new project, and the demo. The example prints what it says.

### Bugs
**1. `read` can give a document that's too deep for `examine`, so the file opens and can't be saved.**

```json
{"versions": ["1"], "root": {"type": "n"}, "types": {"n": {"type": "object", "fields": {
  "k": {"type": "n", "optional": true}, "w": {"type": "integer", "default": 1}}}}}
```

- Input: the file is `{"k":` 999 times, then `{}`, then `}` 999 times, parsed by `json.parse_with` with
  a `max_depth` of 10,000. Read it as "1", and examine the result.
- Right answer: the two calls agree. Either `read` refuses the file as too deep, or the document suits
  "1". NOTES.md limits a document to 1,000 levels, and README.md says that `read` fails if the version
  can't hold the document.
- What it did: `read` succeeded, with `"w":1` at level 1,001. `examine` then failed with "the document
  is nested more than 1000 levels deep". With 998 in place of 999, both succeed.

### For the owner to decide
1. **Memory grows with the fields that an object could have, and not those that it has.** A 0.9 MB list
   of 100,000 `{"p0":1}` took 48 MB to examine and write when the items had one optional field in the
   schema, 590 MB with 50, and 5.3 GB with 400. A format with many optional style properties could run
   out of memory on a few megabytes. README.md only warns of long map keys.
2. **A long map key costs what README.md says.** A 100 KB document with a 50 KB key took 1.2 GB.
3. **Time grows with the square of the number of versions.** With 100,000 obstacles in all but the last
   version, `examine` took 0.1 s for 10 versions, 0.7 s for 50 and 8 s for 200.
4. **Nested defaults are expanded when a schema is parsed.** Chain 22 named objects, each with two fields
   of the next that default to `{}`. That 2.5 KB schema took 1.4 GB, and each further type doubles it.
   This only matters if schemas come from strangers.
5. **NOTES.md's open questions on units behave as it says.** A default of 0.0005 with a factor of 1000
   suits that version, though a program that keeps whole milliseconds can't have that default. So such
   a slip in a schema goes unnoticed. And a number with both a factor of 1000 and `"max_places": 3`
   gets the same obstacle twice for 0.0001.
6. **A whole number may be written with an exponent,** as NOTES.md allows. 1e12 with a factor of
   1000000000 is saved as `1e21`, as is an `integer` of that size. An old reader may expect only digits.
7. **A default inside a list that a version keeps empty still has to suit that version.** With
   `"max_items": 0` in version 1, an item's default that version 1 lacks gets the schema refused.
   README.md allows that, but NOTES.md says that a version which could never use a default just doesn't
   have it.

I also tried three of the contradictions that README.md says are missed: no room between 19-digit
edges, `is_not` with every one-byte text, and a combination on an unused type. Each is accepted, as it
says, and I saw no harm in that.

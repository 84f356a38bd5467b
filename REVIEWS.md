# Reviews

## 2027-01-09, of 85c751b
I found one small bug, at the limit on depth. I found no wrong list of versions, no wrong file and no
panic.

### What I tried
- A model of my own, written from README.md and NOTES.md, on 20,000 generated schemas. They mixed
  recursive types, variants, defaults, fixed values, limits, combinations, spellings, groups and units.
  It agreed on which schemas are refused, on the versions, obstacles and written files of about 150,000
  documents, and on reading about 500,000 files. It didn't compare the two lists of features.
- By hand: -0, long numbers and exponents with units, null as a choice and as a spelling, odd names and
  map keys, mistakes in a schema, bounds that barely leave room, and both limits on depth.
- Time and memory, with a map of a million keys, 2,000 fields, 2,000 cases, 200 versions, and long
  lists at the bottom of deep groups.
- README.md's example in a new project, and the demo. The example prints what it says.

### Bugs
**1. `read` can give a document that's too deep for `examine`, so the file opens and can't be saved.**

```json
{"versions": ["1"], "root": {"type": "n"}, "types": {"n": {"type": "object", "fields": {
  "k": {"type": "n", "optional": true}, "w": {"type": "integer", "default": 1}}}}}
```

- Input: the file is `{"k":` 999 times, then `{}`, then `}` 999 times, parsed by `json.parse_with` with
  a `max_depth` of 10,000. Read it as "1", and examine the result.
- Right answer: the two calls agree. Either `read` refuses the file as too deep, or the document suits
  "1". NOTES.md limits a document to 1,000 levels, and README.md says that `read` fails if the version
  can't hold the document.
- What it did: `read` succeeded, with `"w":1` at level 1,001. `examine` then failed with "the document
  is nested more than 1000 levels deep". With 998 in place of 999, both succeed.

### For the owner to decide
1. **Memory grows with the fields that an object could have, and not those that it has.** A 0.9 MB list
   of 100,000 `{"p0":1}` took 48 MB to examine and write when the items had one optional field in the
   schema, 590 MB with 50, and 5.3 GB with 400. A format with many optional style properties could run
   out of memory on a few megabytes. README.md only warns of long map keys.
2. **A long map key costs what README.md says.** A 100 KB document with a 50 KB key took 1.2 GB.
3. **Time grows with the square of the number of versions.** With 100,000 obstacles in all but the last
   version, `examine` took 0.1 s for 10 versions, 0.7 s for 50 and 8 s for 200.
4. **Nested defaults are expanded when a schema is parsed.** Chain 22 named objects, each with two fields
   of the next that default to `{}`. That 2.5 KB schema took 1.4 GB, and each further type doubles it.
   This only matters if schemas come from strangers.
5. **NOTES.md's open questions on units behave as it says.** A default of 0.0005 with a factor of 1000
   suits that version, though a program that keeps whole milliseconds can't have that default. So such
   a slip in a schema goes unnoticed. And a number with both a factor of 1000 and `"max_places": 3`
   gets the same obstacle twice for 0.0001.
6. **A whole number may be written with an exponent,** as NOTES.md allows. 1e12 with a factor of
   1000000000 is saved as `1e21`, as is an `integer` of that size. An old reader may expect only digits.
7. **A default inside a list that a version keeps empty still has to suit that version.** With
   `"max_items": 0` in version 1, an item's default that version 1 lacks gets the schema refused.
   README.md allows that, but NOTES.md says that a version which could never use a default just doesn't
   have it.

I also tried three of the contradictions that README.md says are missed: no room between 19-digit
edges, `is_not` with every one-byte text, and a combination on an unused type. Each is accepted, as it
says, and I saw no harm in that.

## 2027-01-09, second review, of d1bc4fc
I looked where the review above didn't, and found two small bugs. Neither gives a wrong list of versions
or a wrong file. The code hasn't changed since that review, so its bug is still open.

### What I tried
- The two lists of features, against a model of my own, on about 84,000 documents of 17,000 generated
  schemas. No version fitted 37,600 of them. It agreed on all but 13. In each of those, a version had
  none of a variant's cases and so lost a fixed value that it doesn't allow, as NOTES.md says it should.
- Whether a combination is refused just when no document could use it, against a search of values, on
  60,000 generated combinations. They differed on three, which are all bug 1.
- 1,825 small changes to one schema, such as a wrong type, a null, or a missing or extra key. I read
  through those that were accepted, and none was a mistake. Also duplicate keys, extreme bounds, and
  annotations at the schema's limit on depth, none of which was dropped.
- Eight tasks that share one schema, and deep documents in a JavaScript build and on a small stack.
- Time for `Schema.parse`. A 2.7 MB schema of 1,600 types took 0.5 s. The slowest, at 5 s each, had
  2,000 cases with 400 combinations, or an `is` of 8,000 choices on a field that two cases have.
- Time for 400,000 items that use ten combinations (7 s), deep variants and wide objects.
- Two gaps that README.md names. Conditions that need more items than a `max_items` allows are accepted,
  and a path to a field called `*` is refused. I saw no harm in either.

### Bugs
**1. A combination is refused as impossible, though the package finds a document that meets it.**

```json
{"versions": ["1", "2"], "root": {"type": "variant", "tag": "kind",
  "cases": {
    "free": {"fields": {"size": {"type": "number"}}},
    "preset": {"fields": {"size": {"type": "choice", "choices": [8, 12]}}}},
  "combinations": [{"feature": "big", "in": "2",
    "when": {"kind": {"is": "preset"}, "size": {"above": 10}}}]}}
```

- Input: parse this schema. Then keep each of its two conditions alone, and examine
  `{"kind":"preset","size":12}`.
- Right answer: the schema is accepted, and that document suits only "2". README.md refuses a
  combination if no document could use it, and this document meets both conditions. If a bound isn't
  meant to test a choice, then it's the answer for `size` alone that's wrong, and should be "1" and "2".
- What it did: `Schema.parse` failed with "root.combinations[0].when: can never all be met at once".
  With either condition alone, the schema was accepted, and the document used "big" and suited only "2".

**2. Built as JavaScript, it panics on a document that's within the limit on depth.**

```json
{"versions": ["1"], "root": {"type": "n"}, "types": {"n": {"type": "variant", "tag": "t",
  "cases": {"a": {"fields": {"k": {"type": "n", "optional": true}}}}}}}
```

- Input: build a caller with `stet build --js`, and run it in Node 22. The document is `{"t":"a","k":`
  900 times, then `{"t":"a"}`, then `}` 900 times, parsed by `json.parse_with` with a `max_depth` of
  10,000. Examine it.
- Right answer: it suits "1", as it does in a native build. With 1,500 in place of 900, it fails with
  `InvalidDocument`. NOTES.md says that a document may be 1,000 levels deep, "to stay within the stack",
  and nothing says that the package is only for native builds.
- What it did: `examine` panicked with "stopped: Depth", for both 900 and 1,500. 800 worked.
- With groups it takes fewer levels. Use `"n": {"type": "object", "fields": {"k": {"type": "n",
  "optional": true, "saved_as": {"1": ["a", "b", "c", "d"]}}}}`, and `{"k":` 600 times around `{}`.
  `examine` and `write` succeeded, and `read` panicked on the file that was written. 500 worked.
- Native builds with the usual stack were fine. With `--stack 1048576`, which is what a library's tasks
  get by default, `examine` in a task panicked on 800 levels of variants.

### For the owner to decide
1. **A large fixed value makes each of its obstacles costly.** Take a field that nine of ten versions fix
   at a list of 256 numbers, such as a palette. A 1.2 MB list of 100,000 items that differ from it took
   10 s and 1.3 GB to examine.
2. **A few schemas are refused for reasons that README.md doesn't give.** Each refusal says where.
   - A named type that's just another's name, as in `"width": {"type": "length"}`, "must be a built-in
     type here". README.md says that named types can refer to each other.
   - A count such as `"max_bytes": 1e3` or `8.0`, though NOTES.md says that 1.0 is 1, and a factor may
     be `1e3`.
3. **A repeated key in a schema is refused with no place,** as "the schema: has a duplicate key in an
   object". README.md says that a refusal says where, and a field that was pasted twice is hard to find
   in a long schema.

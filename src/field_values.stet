// An object's values. Only the fields that have one are kept, since its type may have many more.

import ./model { Value }

// A field's position in its object's type, and its value.
pub data Entry { at: Size, value: Value }

// The entries are in their type's order, so each meaning has just one form.
pub type FieldValues { pub readonly entries: List<Entry> }
  where every i in 1..entries.size { entries[i - 1].at < entries[i].at }

pub fn FieldValues.new(take entries: List<Entry>) -> FieldValues { FieldValues { entries } }

// The value of the field at this position, if it has one.
pub spec fn FieldValues.get(self, at: Size) -> Value? {
  @entries[try @entries.find_where(entry => entry.at == at)].value
}

// Returns which entry has the field at this position. Callers index `entries` with that, so the
// compiler can see that a walk over a Value ends.
pub fn FieldValues.find(self, at: Size) -> Size? {
  claim result == @entries.find_where(entry => entry.at == at)

  proof is_in_order(self)

  // An object that has all its fields needs no search.
  if at < @entries.size and @entries[at].at == at { return at }

  found = @entries.partition_point(entry => entry.at < at)
  if found < @entries.size and @entries[found].at == at { found } else { none }
}

// Whether every value is for one of the first `count` fields.
pub spec fn FieldValues.ends_by(self, count: Size) -> Bool {
  every entry in @entries { entry.at < count }
}

pub fn FieldValues.ensure_ends_by(self, count: Size) {
  claim @ends_by(count)

  if @entries.last() is some(last) and last.at >= count {
    panic("an object only has its type's fields")
  }
}

proof fn is_in_order(values: FieldValues) {
  claim every j in 0..values.entries.size, i in 0..j { values.entries[i].at < values.entries[j].at }
}

pub proof fn equal_if_alike(a: FieldValues, b: FieldValues, count: Size) {
  require a.ends_by(count), b.ends_by(count), every at in 0..count { a.get(at) == b.get(at) }
  claim a == b

  is_in_order(a)
  prove every entry in a.entries { b.get(entry.at) == some(entry.value) }
  prove every entry in b.entries { a.get(entry.at) == some(entry.value) }

  same_members_sorted(a.entries, b.entries, (x, y) => x.at < y.at)
}

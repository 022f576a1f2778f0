// Lemmas that turn a rule's count of inputs into "all of them" or "all but one".
part of schema

spec fn are_distinct(ids: [Size]) -> Bool {
  every j in 0..ids.size {
    every i in 0..j { ids[i] != ids[j] }
  }
}

proof fn all_counted(ids: [Size], set: [Bool]) {
  claim count_in(ids, set) <= ids.size and (count_in(ids, set) == ids.size) == are_in(ids, set)
}

proof fn all_but_one_counted(ids: [Size], set: [Bool], at: Int) {
  require 0 <= at < ids.size and not is_in(ids[at], set)
  claim (count_in(ids, set) >= ids.size - 1) == every i, id in ids { i == at or is_in(id, set) }

  prove ids == ids[..at] + [ids[at]] + ids[at + 1..]
  prove count_in(ids, set) == count_in(ids[..at], set) + count_in(ids[at + 1..], set)

  all_counted(ids[..at], set)
  all_counted(ids[at + 1..], set)
}

proof fn all_but_one_named(schema: Schema, names: [Text], ids: [Size], set: [Bool]) {
  require schema.agree(names, ids), are_distinct(ids)
  claim (count_in(ids, set) >= ids.size - 1 and not are_in(ids, set))
    == schema.lacks_just_one(set, names)

  if ids.find_where(id => not is_in(id, set)) is some(at) {
    all_but_one_counted(ids, set, at)
    prove names.has(schema.fields[ids[at]].name)
    prove every i, id in ids {
      names.has(schema.fields[id].name) and (i == at or id != ids[at])
    }
  }
}

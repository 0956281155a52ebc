part of variables

// Each name has its last assignment, and is marked if one of the variables in `seen` has it.
spec fn is_index(by_name: Map<[u8], Wanted>, assignments: [[u8]], seen: [[u8]]) -> Bool {
  by_name.keys() == names_in(assignments)
    and (every assignment in assignments { by_name.has(name_of(assignment)) })
    and every name, wanted in by_name {
      name.size > 0
        and not name.has(0)
        and latest(assignments, name) == wanted.assignment
        and wanted.is_found == has_name(seen, name)
    }
}

spec fn is_marked(was: Map<[u8], Wanted>, by_name: Map<[u8], Wanted>, name: [u8]) -> Bool {
  by_name.keys() == was.keys() and every key, wanted in by_name {
    was.get(key) is some(earlier)
      and wanted.assignment == earlier.assignment
      and wanted.is_found == (earlier.is_found or key == name)
  }
}

proof fn marks_name(
  was: Map<[u8], Wanted>,
  by_name: Map<[u8], Wanted>,
  assignments: [[u8]],
  environment: [[u8]],
  done: Int,
) {
  require 0 <= done < environment.size, is_index(was, assignments, environment[..done])
  require is_marked(was, by_name, name_of(environment[done]))
  claim is_index(by_name, assignments, environment[..done + 1])
}

proof fn lists_added(by_name: Map<[u8], Wanted>, assignments: [[u8]], environment: [[u8]]) {
  require is_index(by_name, assignments, environment)
  claim by_name.values().filter(wanted => not wanted.is_found).map(wanted => wanted.assignment)
    == added(environment, assignments)

  lists_added_for(by_name.keys(), by_name.values(), assignments, environment)
}

proof fn lists_added_for(names: [[u8]], list: [Wanted], assignments: [[u8]], environment: [[u8]]) {
  require names.size == list.size and every index, wanted in list {
    latest(assignments, names[index]) == wanted.assignment
      and wanted.is_found == has_name(environment, names[index])
  }

  claim list.filter(wanted => not wanted.is_found).map(wanted => wanted.assignment)
    == added_for(names, environment, assignments)

  if list.size > 0 {
    lists_added_for(names[..list.size - 1], list[..list.size - 1], assignments, environment)
  }
}

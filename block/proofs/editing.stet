part of editing

spec fn is_launcher_edit(change: Edit, before: Image, launcher: [[u8]], program: [u8]?) -> Bool {
  insertion = change.insertion
  before.is_sound()
    and not (program is some(string) and string.has(0))
    and insertion.slot == 1
    and if insertion.reuses_slot {
      kept_size(before, program) > 0
        and insertion.at == before.value_end(1)
        and insertion.strings == with_launcher([], launcher, program)
        and change.replacements.is_empty()
    } else if program is some(path) and before.arguments_end > 1 {
      insertion.at == before.strings_start()
        and insertion.strings == launcher
        and change.replacements.size == 1
        and change.replacements[0].slot == 1
        and change.replacements[0].string == path
    } else {
      insertion.at == before.strings_start()
        and insertion.strings == with_launcher([], launcher, program)
        and change.replacements.is_empty()
    }
}

// An edit that would free a shared first argument is tangled, and smaller than one that keeps it.
proof fn asks_for_launcher(change: Edit, before: Image, launcher: [[u8]], program: [u8]?) {
  require is_launcher_edit(change, before, launcher, program)

  wrongly_freed = if change.insertion.reuses_slot { 0 } else { kept_size(before, program) }
  claim change.suits(before)
  claim change.is_tangled(before) == (wrongly_freed > 0 or splits_value(before, launcher, program))
  claim change.added_size(before) + wrongly_freed == launcher_size(before, launcher, program) by {
    (word, arguments, strings) = (before.word, before.arguments(), change.insertion.strings)
    counts_addresses(word, strings)
    if program is some(path) and before.arguments_end > 1 {
      prove strings_size(word, arguments)
        == before.string(1).size + 1 + word.size + strings_size(word, arguments[1..])
      if change.insertion.reuses_slot {
        prove with_launcher(arguments, launcher, program) == strings + arguments[1..]
      } else {
        prove edits.replaced_growth(before, change.replacements)
          == path.size - before.string(1).size
      }
    } else {
      prove with_launcher(arguments, launcher, program) == strings + arguments
    }

    unfold launcher_size(before, launcher, program)
  }

  ends_are_boundaries(before)
}

proof fn gets_launcher(
  change: Edit,
  before: Image,
  after: Image,
  launcher: [[u8]],
  program: [u8]?,
) {
  require is_launcher_edit(change, before, launcher, program),
    change.suits(before),
    not change.is_tangled(before),
    change.turns(before, after)
  claim has_launcher(before, after, launcher, program)

  asks_for_launcher(change, before, launcher, program)
  keeps_system(change, before, after)
  count = change.insertion.new_slots()
  first_kept = if replaces_first(before, program) { 2 } else { 1 }
  keeps_strings(change, before, after, before.arguments_end + 1, before.environment_end)
  keeps_strings(change, before, after, first_kept, before.arguments_end)
  prove after.strings(1, first_kept + count) == with_launcher([], launcher, program)
  prove after.arguments()
    == after.strings(1, first_kept + count) + after.strings(first_kept + count, after.arguments_end)

  line = launcher_end(before, program)
  prove change.is_under(before, line) and 0 <= line <= before.memory.size
}

spec fn is_variables_edit(change: Edit, before: Image, assignments: [[u8]]) -> Bool {
  before.is_sound()
    and change.insertion.slot == before.environment_end
    and not change.insertion.reuses_slot
    and change.insertion.at == before.strings_end()
    and change.insertion.strings == variables.added(before.environment(), assignments)
    and are_strings(change.insertion.strings)
    and variables.are_matched(change.replacements, before, assignments, before.environment_end)
}

proof fn asks_for_variables(change: Edit, before: Image, assignments: [[u8]]) {
  require is_variables_edit(change, before, assignments)
  claim change.suits(before)
  claim change.added_size(before) == variables_size(before, assignments) by {
    prove before.environment()[..before.environment_end - before.arguments_end - 1]
      == before.environment()
    unfold variables_size(before, assignments)
    cases before.word
  }

  ends_are_boundaries(before)
}

proof fn gets_variables(change: Edit, before: Image, after: Image, assignments: [[u8]]) {
  require is_variables_edit(change, before, assignments),
    change.suits(before),
    change.turns(before, after)
  claim has_variables(before, after, assignments)

  asks_for_variables(change, before, assignments)
  keeps_system(change, before, after)
  keeps_strings(change, before, after, 1, before.arguments_end)
  (first, end) = (before.arguments_end + 1, before.environment_end)
  prove every slot in first..end {
    after.string(slot) == updated(before.string(slot), assignments)
  } by {
    prove change.replaces(slot) or cell_at(after, slot) == cell_at(before, slot)
  }

  prove after.strings(first, end)
    == before.environment().map(variable => updated(variable, assignments))
  prove after.strings(end, after.environment_end) == change.insertion.strings
  prove after.environment() == after.strings(first, end) + after.strings(end, after.environment_end)
}

proof fn counts_addresses(word: words.Word, strings: [[u8]]) {
  claim strings_size(word, strings)
    == strings.sum(string => string.size + 1) + word.times(strings.size)
}

proof fn ends_are_boundaries(found: Image) {
  require found.is_sound()
  claim edits.is_boundary(found, found.strings_start())
    and edits.is_boundary(found, found.strings_end())
}

proof fn keeps_strings(change: Edit, before: Image, after: Image, first: Int, end: Int) {
  require before.has_ends(),
    change.has_cells(before, after),
    change.insertion.slot <= first or end <= change.insertion.slot
  require every slot in first..end { before.kind(slot) == :string and not change.overwrites(slot) }

  shift = change.new_slot(first) - first
  claim after.strings(first + shift, end + shift) == before.strings(first, end)

  prove every slot in first..end { after.string(slot + shift) == before.string(slot) }
}

proof fn keeps_system(change: Edit, before: Image, after: Image) {
  require change.suits(before), change.has_cells(before, after)
  claim after.system() == before.system()

  prove every index in 0..before.system().size { after.entry(index) == before.entry(index) } by {
    slot = before.environment_end + 2 + 2 * index
    prove cell_at(after, change.new_slot(slot - 1)) == cell_at(before, slot - 1)
    prove cell_at(after, change.new_slot(slot)) == cell_at(before, slot)
  }
}

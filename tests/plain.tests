// A slow, obvious version of the package, which uses only its types. It pushes each item on a
// stack, from the top down, where the package measures first and then writes upward.

import startblock { Contents, Problem, Revision, Stack, SystemValue }

type Pusher { stack: Stack, bytes: List<u8> = [] }

fn Pusher.pointer(self) -> u64 { @stack.top - u64(@bytes.size) }

// Returns the address of what was pushed.
fn Pusher.push(edit self, bytes: [u8]) -> u64 {
  @bytes = concat([bytes, @bytes])
  @pointer()
}

fn Pusher.push_string(edit self, string: [u8]) -> u64 {
  _ = @push([0])
  @push(string)
}

pub fn encode_words(stack: Stack, words: [u64]) -> List<u8> {
  var bytes = List<u8>()
  for word in words {
    if stack.word == :bits32 { bytes.put_le32(u32(word)) } else { bytes.put_le64(word) }
  }

  bytes
}

// Returns the bytes from the stack pointer to the top.
pub fn block(stack: Stack, contents: Contents) -> List<u8> {
  var pusher = Pusher { stack }
  _ = pusher.push(encode_words(stack, [0]))

  var downward: List<u64> = [0, 0]
  for value in reverse contents.system {
    (tag, word) = match value {
      :number(its_tag, number) => (its_tag, number)
      :platform(name) => (u64(15), pusher.push_string(name))
      :base_platform(name) => (u64(24), pusher.push_string(name))
      :random(bytes) => (u64(25), pusher.push(bytes))
      :executable(path) => (u64(31), pusher.push_string(path))
    }

    downward.extend([word, tag])
  }

  downward.push(0)
  for variable in reverse contents.environment { downward.push(pusher.push_string(variable)) }
  downward.push(0)
  for argument in reverse contents.arguments { downward.push(pusher.push_string(argument)) }
  downward.push(u64(contents.arguments.size))

  tables = encode_words(stack, downward.reversed())
  while (pusher.pointer() - u64(tables.size)) % 16 != 0 { _ = pusher.push([0]) }
  _ = pusher.push(tables)
  pusher.bytes
}

pub fn with_launcher(contents: Contents, launcher: [[u8]], program: [u8]?) -> Contents {
  var arguments = copy contents.arguments
  if program is some(path) {
    if arguments.is_empty() { arguments.push(path) } else { arguments[0] = path }
  }

  Contents { ..contents, arguments: launcher + arguments }
}

pub fn with_variables(take contents: Contents, assignments: [[u8]]) -> Contents {
  var environment = copy contents.environment
  for assignment in assignments {
    prefix = assignment[..assignment.find_or_end('=') + 1]
    environment = environment.map(each => if each.starts_with(prefix) { assignment } else { each })
    if not environment.has(assignment) { environment.push(assignment) }
  }

  Contents { ..contents, environment }
}

// Tries each total in turn, and fills that many batches one argument at a time. It returns each
// batch's arguments, or fails with the first argument that's too long for a batch numbered 1/1, or
// else with the first that's too long for its own batch.
pub fn numbered(
  stack: Stack,
  limit: Int,
  common: Contents,
  arguments: [[u8]],
  name: Str,
) -> List<List<[u8]>> {
  from arguments

  only = "{name}=1/1"
  hopeless = arguments.find_where(argument => {
    var contents = with_variables(common, [only])
    contents.arguments.push(argument)
    block(stack, contents).size > limit
  })

  for total in 0..=arguments.size {
    var batches = List<List<[u8]>>(), next = 0
    for number in 1..=total {
      assignment = "{name}={number}/{total}"
      var contents = with_variables(common, [assignment]), batch = List<[u8]>()
      while arguments.get(next) is some(argument) {
        contents.arguments.push(argument)
        if block(stack, contents).size > limit { break }
        batch.push(argument)
        next += 1
      }

      if batch.is_empty() { fail Problem.argument_too_long(hopeless else next) }
      batches.push(batch)
    }

    if next == arguments.size { return batches }
  }

  panic("each batch takes at least one argument")
}

pub fn is_removed(variable: [u8], revision: Revision) -> Bool {
  name = variable.cut('=').0
  revision.remove.any(pattern => matches(pattern, name))
    and not revision.keep.any(pattern => matches(pattern, name))
}

fn matches(pattern: [u8], name: [u8]) -> Bool {
  if pattern.strip_suffix("*") is some(prefix) { name.starts_with(prefix) } else { name == pattern }
}

pub fn tag_of(value: SystemValue) -> u64 {
  match value {
    :number(tag, _) => tag
    :platform(_) => 15
    :base_platform(_) => 24
    :random(_) => 25
    :executable(_) => 31
  }
}

pub fn revised(contents: Contents, revision: Revision) -> Contents {
  var after = copy contents
  after.environment.retain(variable => not is_removed(variable, revision))
  after = with_variables(after, revision.assignments)
  after.system.retain(value => not revision.remove_tags.has(tag_of(value)))
  for value in revision.system {
    for edit entry in after.system {
      if tag_of(entry) == tag_of(value) { entry = value }
    }

    if not after.system.has(value) { after.system.push(value) }
  }

  after
}

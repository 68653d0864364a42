// Why executing a plan's bytes gives the plan's answers. The proof works back from the halt: if the
// machine gets the answers from the start of the next step, it gets them from the start of this
// one.
part of assembler

// A step's instructions are those that follow `earlier` in `code`.
spec data Piece<I> { earlier: List<I>, code: List<I> }

// The bytes of the instructions from `first` on.
spec fn bytes_from<I: InstructionSet>(code: [I], first: Int) -> [u8] {
  if code.is_empty() or code.size <= first { return [] }
  bytes_from(code[..code.size - 1], first) + code[code.size - 1].encode()
}

spec fn bytes_of<I: InstructionSet>(piece: Piece<I>) -> [u8] {
  opaque

  bytes_from(piece.code, piece.earlier.size)
}

spec fn is_right<T: Translator>(compiler: T, work: Work, piece: Piece<T.Instruction>) -> Bool {
  opaque

  has_shape(work, piece.earlier, piece.code) and every start: State, values: List<Word> {
    does_step(compiler, work, piece.earlier, piece.code, start, values)
  }
}

// Whether a step's bytes are as they were compiled, apart from a jump's target, which is filled in.
spec fn is_linked(work: Work, at: Int, starts: [Size], unlinked: [u8], code: [u8]) -> Bool {
  (some(from), some(to)) = (starts.get(at), starts.get(at + 1)) else return false
  if to > code.size or code.size != unlinked.size { return false }
  :branch(_, _, target) = work
    else return every address in from..to { code[address] == unlinked[address] }

  target < starts.size
    and code.le16(to - 2) == starts[target]
    and every address in from..to - 2 { code[address] == unlinked[address] }
}

// All that the assembler has made.
spec data Layout<I> {
  steps: List<Step>,
  pieces: List<Piece<I>>,
  starts: List<Size>,
  unlinked: List<u8>,
  code: List<u8>,
} where pieces.size == steps.size and starts.size == steps.size + 1 and code.size <= max_code_bytes

spec fn has_step<T: Translator>(compiler: T, layout: Layout<T.Instruction>, at: Int) -> Bool {
  opaque

  require 0 <= at < layout.steps.size

  Layout { steps, pieces, starts, unlinked, code } = layout
  is_right(compiler, steps[at].work, pieces[at])
    and is_linked(steps[at].work, at, starts, unlinked, code)
    and starts[at] <= starts[at + 1]
    and unlinked[starts[at]..starts[at + 1]] == bytes_of(pieces[at])
}

// Whether each step was compiled knowing only of instructions that are sure to have just run. This
// is why it's safe not to load a value that has just been stored.
spec fn knows_its_past<I>(layout: Layout<I>) -> Bool {
  Layout { steps, pieces, .. } = layout
  (every at, piece in pieces {
    piece.earlier.is_empty() or (at > 0 and piece.earlier == pieces[at - 1].code)
  })
    and every step in steps {
      if step.work is :branch(_, _, target) {
        target < pieces.size and pieces[target].earlier.is_empty()
      }
    }
}

spec fn is_sound<T: Translator>(compiler: T, layout: Layout<T.Instruction>) -> Bool {
  layout.starts[0] == 0
    and knows_its_past(layout)
    and every at in 0..layout.steps.size { has_step(compiler, layout, at) }
}

proof fn follows_the_plan<T: Translator>(
  compiler: T,
  job: Plan,
  layout: Layout<T.Instruction>,
  registers: RegisterCount,
  answers: [Word],
) {
  require is_sound(compiler, layout), layout.steps == job.steps
  require suits(compiler, job, registers), job.gives(answers)
  claim halts_with<T.Instruction>(
    layout.code,
    switched_on(registers, job.given, job.lists),
    answers,
  )

  first = switched_on(registers, job.given, job.lists).state
  values = first_values(job.given, max_variables)
  does_one_step(compiler, layout, 0, first, first, values, answers)
  prove every limit: Steps {
    if finishes_within(job.steps, job.lists, 1, values, answers, limit.count) {
      halts_with<T.Instruction>(layout.code, Snapshot { state: first, pc: 0 }, answers)
    }
  } by {
    if after_all(layout.pieces[0].code, first) is some(end) {
      start = if layout.pieces[1].earlier.is_empty() { end } else { first }
      does_the_rest(compiler, layout, 1, start, end, values, answers, limit.count)
    }
  }
}

// `before` is the machine's state at the step `at`, and `start` is its state before the
// instructions that the compiler knew of there.
proof fn does_the_rest<T: Translator>(
  compiler: T,
  layout: Layout<T.Instruction>,
  at: Int,
  start: State,
  before: State,
  values: [Word],
  answers: [Word],
  limit: Int,
) {
  decreases limit
  require is_sound(compiler, layout), every step in layout.steps { compiler.expects(step.work) }
  require every variable in 0..min(answers.size, max_variables) { compiler.reports(u16(variable)) }
  require 0 <= at < layout.steps.size,
    finishes_within(layout.steps, before.lists, at, values, answers, limit)
  require after_all(layout.pieces[at].earlier, start) == before
  require values.size == max_variables, compiler.represents(before, values)
  claim halts_with<T.Instruction>(
    layout.code,
    Snapshot { state: before, pc: layout.starts[at] },
    answers,
  )

  work = layout.steps[at].work
  if work is :finish {
    finishes(compiler, layout, at, start, before, values, answers)
    return
  }

  does_one_step(compiler, layout, at, start, before, values, answers)
  next = position_after(work, at, values)
  if after_all(layout.pieces[at].code, start) is some(end) {
    next_start = if layout.pieces[next].earlier.is_empty() { end } else { start }
    does_the_rest(
      compiler,
      layout,
      next,
      next_start,
      end,
      values_after(work, values),
      answers,
      limit - 1,
    )
  }
}

proof fn does_one_step<T: Translator>(
  compiler: T,
  layout: Layout<T.Instruction>,
  at: Int,
  start: State,
  before: State,
  values: [Word],
  answers: [Word],
) {
  require 0 <= at < layout.steps.size, has_step(compiler, layout, at)

  spec work = layout.steps[at].work
  spec piece = layout.pieces[at]

  require work is not :finish, compiler.expects(work), after_all(piece.earlier, start) == before
  require values.size == max_variables, is_ready(compiler, work, before, values)
  require can_do(work, before.lists, values)

  claim after_all(piece.code, start) is some(end)
    and compiler.represents(end, values_after(work, values))
    and layout.starts.get(position_after(work, at, values)) is some(next)
    and if halts_with<T.Instruction>(layout.code, Snapshot { state: end, pc: next }, answers) {
      halts_with<T.Instruction>(
        layout.code,
        Snapshot { state: before, pc: layout.starts[at] },
        answers,
      )
    }

  unfold has_step(compiler, layout, at)
  unfold is_right(compiler, work, piece)
  from = layout.starts[at]
  if work is :branch(condition, counter, target) {
    body = piece.code[..piece.code.size - 1]
    jump = piece.code[piece.code.size - 1]
    jump_address = from + bytes_from(body, piece.earlier.size).size
    runs_back(layout.code, from, piece.earlier, body, start, answers)
    if after_all(body, start) is some(state) {
      jumps_back(layout.code, jump_address, jump, u16(layout.starts[target]), state, answers)
    }
  } else {
    runs_back(layout.code, from, piece.earlier, piece.code, start, answers)
  }
}

proof fn finishes<T: Translator>(
  compiler: T,
  layout: Layout<T.Instruction>,
  at: Int,
  start: State,
  before: State,
  values: [Word],
  answers: [Word],
) {
  require 0 <= at < layout.steps.size, has_step(compiler, layout, at)

  spec piece = layout.pieces[at]

  require layout.steps[at].work is :finish, compiler.expects(:finish)
  require after_all(piece.earlier, start) == before
  require values.size == max_variables, compiler.represents(before, values)
  require answers.is_prefix_of(values),
    every variable in 0..answers.size { compiler.reports(u16(variable)) }

  claim halts_with<T.Instruction>(
    layout.code,
    Snapshot { state: before, pc: layout.starts[at] },
    answers,
  )

  unfold has_step(compiler, layout, at)
  unfold is_right(compiler, :finish, piece)
  prove does_step(compiler, :finish, piece.earlier, piece.code, start, values)
  body = piece.code[..piece.code.size - 1]
  halt = piece.code[piece.code.size - 1]
  halt_address = layout.starts[at] + bytes_from(body, piece.earlier.size).size
  runs_back(layout.code, layout.starts[at], piece.earlier, body, start, answers)
  if after_all(body, start) is some(state) and halt.after(state) is some(end) {
    last = Snapshot { state: end, pc: halt_address + halt.encode().size, is_halted: true }
    prove answers.is_prefix_of(end.variables)
    halts_after<T.Instruction>(layout.code, last, answers, Steps { count: 0 })
    steps_back<T.Instruction>(layout.code, Snapshot { state, pc: halt_address }, last, answers)
  }
}

// Instructions that neither jump nor halt are executed in order.
proof fn runs_back<I: InstructionSet>(
  bytes: [u8],
  from: Int,
  earlier: [I],
  code: [I],
  start: State,
  answers: [Word],
) {
  decreases code.size
  require bytes.size <= max_code_bytes, runs_on(earlier, code)
  require appears_at(bytes, bytes_from(code, earlier.size), from)

  spec to = from + bytes_from(code, earlier.size).size
  claim if after_all(earlier, start) is some(before)
      and after_all(code, start) is some(end)
      and halts_with<I>(bytes, Snapshot { state: end, pc: to }, answers) {
    halts_with<I>(bytes, Snapshot { state: before, pc: from }, answers)
  }

  if code.size == earlier.size { return }

  body = code[..code.size - 1]
  last = code[code.size - 1]
  address = from + bytes_from(body, earlier.size).size
  runs_back(bytes, from, earlier, body, start, answers)
  reads_back(last, bytes[address..])
  if after_all(body, start) is some(state) and last.after(state) is some(end) {
    steps_back<I>(bytes, Snapshot { state, pc: address }, Snapshot { state: end, pc: to }, answers)
  }
}

// A jump whose last two bytes have been filled in goes to that address, if its condition is met.
proof fn jumps_back<I: InstructionSet>(
  bytes: [u8],
  address: Int,
  jump: I,
  target: CodeAddress,
  state: State,
  answers: [Word],
) {
  spec size = jump.encode().size

  require bytes.size <= max_code_bytes, size >= 2
  require appears_at(bytes, jump.encode()[..size - 2], address),
    bytes.le16(address + size - 2) == target

  claim if jump.flow() is :jump(condition, _)
      and jump.tested(state) is some(value)
      and jump.after(state) is some(end) {
    next = if execution.is_met(condition, value) { Int(target) } else { address + size }
    if halts_with<I>(bytes, Snapshot { state: end, pc: next }, answers) {
      halts_with<I>(bytes, Snapshot { state, pc: address }, answers)
    }
  }

  if stepped<I>(bytes, Snapshot { state, pc: address }) is some(next) {
    steps_back<I>(bytes, Snapshot { state, pc: address }, next, answers)
  }
}

// An instruction's bytes decode to that instruction, whatever follows them.
proof fn reads_back<I: InstructionSet>(instruction: I, bytes: [u8]) {
  require bytes.starts_with(instruction.encode())
  claim I.decode(bytes) is some((decoded, size))
    and identical(decoded, instruction)
    and size == instruction.encode().size
    and size > 0
}

proof fn jump_has_room<T: Translator>(compiler: T, work: Work, piece: Piece<T.Instruction>) {
  require is_right(compiler, work, piece)
  claim if work is :branch(_, _, _) { bytes_of(piece).size >= 2 }
}

proof fn steps_back<I: InstructionSet>(code: [u8], now: Snapshot, next: Snapshot, answers: [Word]) {
  require stepped<I>(code, now) == next
  claim if halts_with<I>(code, next, answers) { halts_with<I>(code, now, answers) }

  prove every steps: Steps {
    if executed<I>(code, next, steps.count) is some(end) and end.shows(answers) {
      halts_with<I>(code, now, answers)
    }
  } by {
    count = max(steps.count, 0)
    one_step_more<I>(code, now, next, count)
  }
}

proof fn one_step_more<I: InstructionSet>(code: [u8], now: Snapshot, next: Snapshot, count: Int) {
  decreases count
  require stepped<I>(code, now) == next, count >= 0
  claim executed<I>(code, now, count + 1) == executed<I>(code, next, count)

  if count > 0 { one_step_more<I>(code, now, next, count - 1) }
}

proof fn halts_after<I: InstructionSet>(code: [u8], now: Snapshot, answers: [Word], steps: Steps) {
  require executed<I>(code, now, steps.count) is some(end) and end.shows(answers)
  claim halts_with<I>(code, now, answers)
}

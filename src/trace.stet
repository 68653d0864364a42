// Runs the machines side by side, a statement at a time, and shows each instruction with the value
// that it wrote. The marks on temporary values come from watching what the hardware does.
import ./cpu { Activity, Address, Cpu, first_temporary }
import ./encoding { read_opcode }
import ./machines { Program }
import ./plan { Plan, Step, Work }

// A long trace is printed in pages, so that it starts at once and takes little memory.
const statements_per_page = 200

// One executed instruction. It computes if it does arithmetic, or reads an item.
data Event { assembly: Text, computes: Bool, activity: Activity, has_jumped: Bool }

table Mark | symbol: Str {
  unmarked | " "
  stored   | "*"
  waiting  | "+"
}

data Cell { assembly: Text, value: Text, mark: Mark }

// One execution of a statement, with a column for each machine.
data Section { heading: Text, columns: List<List<Cell>> }

pub fn write_trace<E>(job: Plan, programs: [Program], add: fn([u8]) fails E) {
  add("{legend(job)}\n\n")
  var tracer = Tracer(job, programs), page = List<Section>()
  while not tracer.is_finished() {
    if tracer.run_statement() is some(section) { page.push(section) }
    if page.size == statements_per_page or tracer.is_finished() {
      add(page_text(programs, page))
      page.clear()
    }
  }
}

fn legend(job: Plan) -> Text {
  has_swaps = job.steps.any(step => step.work is :swap(_, _))
  handled: Str = if has_swaps { "computed or moved" } else { "computed" }
  """
    * a temporary value is stored in memory
    + a temporary value waits in a register, or on the stack, while another is {handled}
    """
}

// The machines, between two statements.
type Tracer {
  job: read Plan,
  programs: [Program],
  processors: List<Cpu>,
  position: Size = 0,  // of the next statement's first step
}

fn Tracer.new(job: Plan, programs: [Program]) -> Tracer {
  processors = programs.map(program => Cpu.new(program.registers, job.given, job.lists))
  Tracer { job, programs, processors }
}

fn Tracer.is_finished(self) -> Bool { @position == @job.steps.size }

// Runs the next statement on every machine. Returns none if no machine has any code for it.
fn Tracer.run_statement(edit self) -> Section? {
  first = @job.steps[@position]
  end = end_of_statement(@job.steps, @position)
  var events = List<List<Event>>()
  for index, program in @programs {
    events.push(watch(program, program.binary.starts[end], @job, edit @processors[index]))
  }

  @position = next_position(@job.steps, end, events[0])
  if events.all(column => column.is_empty()) { return none }
  heading = first.heading else panic("a statement starts with a heading")
  Section { heading, columns: events.map(column => cells(column, first.work)) }
}

// A statement's steps go on until the next one that has a heading.
fn end_of_statement(steps: [Step], first: Size) -> Size {
  var end = first + 1
  while end < steps.size and steps[end].heading is none { end += 1 }
  end
}

// Returns the step to go on from, after a statement whose steps stop short of `end`. The machines
// all take the same branches, so the events may be any one's.
fn next_position(steps: [Step], end: Size, events: [Event]) -> Size {
  has_jumped = events.last()?.has_jumped else false
  if has_jumped and steps[end - 1].work is :branch(_, _, target) { target } else { end }
}

// Runs one machine until it jumps or reaches the address `end`.
fn watch(program: Program, end: Size, job: Plan, edit processor: Cpu) -> List<Event> {
  var events = List<Event>()
  while processor.pc != end {
    address = processor.pc
    (assembly, size) = program.disassemble(address, job.names)
    opcode = read_opcode(program.binary.code[address..]) else panic("illegal instruction")
    program.step(edit processor)
    has_jumped = processor.pc != address + size
    activity = processor.activity
    items = items_reached(activity, job)
    events.push(Event {
      assembly: if items.is_empty() { assembly } else { "{assembly} ({items.join(", ")})" },
      computes: opcode.operation is :compute(_) or activity.has_read_an_item(),
      activity,
      has_jumped,
    })

    if has_jumped { break }
  }

  events
}

// Names the items that an instruction wrote and read, in the order that its assembly has them.
fn items_reached(activity: Activity, job: Plan) -> List<Text> {
  written: Address? = if activity.write is :memory(address, _) { address } else { none }
  [first, second] = activity.items_read
  [written, first, second].filter_map(reached => {
    address = try reached
    list = try job.lists.owner(address)
    "{job.names[list]}[{address - list}]"
  })
}

fn cells(events: [Event], work: Work) -> List<Cell> {
  held: Size? = if work is :swap(_, _) { held_value_position(events) } else { none }
  List.filled_by(events.size, position => {
    event = events[position]
    mark: Mark = if event.stores_temporary() {
      :stored
    } else if position == held or result_waits(event, events[position + 1..]) {
      :waiting
    } else {
      :unmarked
    }

    Cell { assembly: event.assembly, value: event.value_text(), mark }
  })
}

fn Event.value_text(self) -> Text {
  match @activity.write {
    :memory(_, written) | :register(_, written) => "{written}"
    :nothing => if @has_jumped { "taken" } else { "" }
  }
}

fn Event.stores_temporary(self) -> Bool {
  @activity.write is :memory(address, _) and address >= first_temporary
}

// Whether an event computes a value into a register that's still used after something else has been
// computed. That needn't be its first use, since a swap uses an index twice.
fn result_waits(event: Event, later: [Event]) -> Bool {
  :register(register, _) = event.activity.write else return false
  if not event.computes { return false }

  var has_waited = false
  for next in later {
    if has_waited and next.activity.has_read(register) { return true }
    if next.activity.write is :register(written, _) and written == register { return false }
    if next.computes { has_waited = true }
  }

  false
}

// Every swap holds a value while its place is overwritten. Returns the position of the event that
// shows it waiting in a register, or none if it's stored as a temporary instead.
fn held_value_position(events: [Event]) -> Size? {
  for position, event in events {
    if outlasts_its_place(event, events[position + 1..]) { return position }
  }

  if events.any(event => event.stores_temporary()) { return none }

  // It was in a register already, so its load was left out, and only its store shows it.
  events.size - 1
}

// Whether an event puts a value in a register that's kept for a swap's last instruction, while the
// place that it came from is assigned. That place is a variable or an item in memory, or a register
// that the event read.
fn outlasts_its_place(event: Event, later: [Event]) -> Bool {
  :register(register, _) = event.activity.write else return false
  used = later.find_where(next => next.activity.has_read(register)) else return false
  used == later.size - 1 and later[..used].any(next => match next.activity.write {
    :memory(address, _) => address < first_temporary
    :register(written, _) => event.activity.has_read(written)
    :nothing => false
  })
}

data Widths { assembly: Size, value: Size }

fn Widths.cell_text(self, cell: Cell) -> Text {
  "{cell.assembly.pad_end(@assembly)}  {cell.value.pad_start(@value)} {cell.mark.symbol}"
}

fn page_text(programs: [Program], page: [Section]) -> Text {
  titles =
    programs.map(program => Cell { assembly: program.machine.title, value: "", mark: :unmarked })
  var widths = titles.map(title => Widths { assembly: title.assembly.size, value: 0 })
  for section in page {
    for index, column in section.columns {
      edit width = widths[index]
      for cell in column {
        width.assembly = max(width.assembly, cell.assembly.size)
        width.value = max(width.value, cell.value.size)
      }
    }
  }

  blank = Cell { assembly: "", value: "", mark: :unmarked }
  var text = row_text(titles, widths)
  for section in page {
    text.add("{section.heading}\n")
    for row in 0..(section.columns.map(column => column.size).max() else 0) {
      text.add(row_text(section.columns.map(column => column.get(row) else blank), widths))
    }
  }

  text + "\n"
}

fn row_text(row: [Cell], widths: [Widths]) -> Text {
  line = List.filled_by(row.size, index => widths[index].cell_text(row[index])).join(" | ")
  "  {line.trim_end()}\n"
}

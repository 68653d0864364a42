// Runs the machines side by side, a statement at a time, and shows each instruction with the value
// that it wrote. The marks on temporary values come from watching what the hardware does.
import ./cpu { Activity, Address, Cpu, first_temporary }
import ./encoding { read_opcode }
import ./machines { Program }
import ./plan { Plan }

const legend = """
  * a temporary value is stored in memory
  + a temporary value waits in a register, or on the stack, while another is computed
  """

// A long trace is printed in pages, so that it starts at once and takes little memory.
const statements_per_page = 200

// One executed instruction. It computes if it does arithmetic, or reads an item.
data Event { assembly: Text, computes: Bool, activity: Activity, has_jumped: Bool }

table Mark | symbol: Str {
  unmarked | " "
  stored   | "*"
  waiting  | "+"
}

data Cell { assembly: Text, value: Text, mark: Mark }

// One execution of a statement, with a column for each machine.
data Section { heading: Text, columns: List<List<Cell>> }

pub fn write_trace<E>(job: Plan, programs: [Program], add: fn([u8]) fails E) {
  var processors = programs.map(program => Cpu.new(program.registers, job.given, job.lists))
  var page = List<Section>(), first = 0
  add("{legend}\n\n")
  while first < job.steps.size {
    var end = first + 1
    while end < job.steps.size and job.steps[end].heading is none { end += 1 }

    var events = List<List<Event>>()
    for index, program in programs {
      events.push(watch(program, program.binary.starts[end], job, edit processors[index]))
    }

    if events.any(column => not column.is_empty()) {
      heading = job.steps[first].heading else panic("a statement starts with a heading")
      page.push(Section { heading, columns: events.map(column => cells(column)) })
    }

    has_jumped = events[0].last()?.has_jumped else false
    first = if has_jumped and job.steps[end - 1].work is :branch(_, _, target) {
      target
    } else {
      end
    }

    if page.size == statements_per_page or first == job.steps.size {
      add(page_text(programs, page))
      page.clear()
    }
  }
}

// Runs one machine until it jumps or reaches the address `end`.
fn watch(program: Program, end: Size, job: Plan, edit processor: Cpu) -> List<Event> {
  var events = List<Event>()
  while processor.pc != end {
    address = processor.pc
    (assembly, size) = program.disassemble(address, job.names)
    opcode = read_opcode(program.binary.code[address..]) else panic("illegal instruction")
    program.step(edit processor)
    has_jumped = processor.pc != address + size
    activity = processor.activity
    items = items_reached(activity, job)
    events.push(Event {
      assembly: if items.is_empty() { assembly } else { "{assembly} ({items.join(", ")})" },
      computes: opcode.operation is :compute(_) or activity.items_read[1] is not none,
      activity,
      has_jumped,
    })

    if has_jumped { break }
  }

  events
}

// Names the items that an instruction wrote and read, in the order that its assembly has them.
fn items_reached(activity: Activity, job: Plan) -> List<Text> {
  written: Address? = if activity.write is :memory(address, _) { address } else { none }
  [first, second] = activity.items_read
  [written, first, second].filter_map(reached => {
    address = try reached
    list = try job.lists.owner(address)
    "{job.names[list]}[{address - list}]"
  })
}

fn cells(events: [Event]) -> List<Cell> {
  List.filled_by(events.size, index => {
    event = events[index]
    value = match event.activity.write {
      :memory(_, written) | :register(_, written) => "{written}"
      :nothing => if event.has_jumped { "taken" } else { "" }
    }

    Cell { assembly: event.assembly, value, mark: mark(event, events[index + 1..]) }
  })
}

// A result in a register has waited if something else is computed before it's used.
fn mark(event: Event, later: [Event]) -> Mark {
  match event.activity.write {
    :memory(address, _) if address >= first_temporary => :stored
    :register(register, _) if event.computes => {
      for next in later {
        if next.activity.has_read(register) { return :unmarked }
        if next.computes { return :waiting }
      }

      :unmarked
    }
    else => :unmarked
  }
}

data Widths { assembly: Size, value: Size }

fn Widths.cell_text(self, cell: Cell) -> Text {
  "{cell.assembly.pad_end(@assembly)}  {cell.value.pad_start(@value)} {cell.mark.symbol}"
}

fn page_text(programs: [Program], page: [Section]) -> Text {
  titles =
    programs.map(program => Cell { assembly: program.machine.title, value: "", mark: :unmarked })
  var widths = titles.map(title => Widths { assembly: title.assembly.size, value: 0 })
  for section in page {
    for index, column in section.columns {
      edit width = widths[index]
      for cell in column {
        width.assembly = max(width.assembly, cell.assembly.size)
        width.value = max(width.value, cell.value.size)
      }
    }
  }

  blank = Cell { assembly: "", value: "", mark: :unmarked }
  var text = row_text(titles, widths)
  for section in page {
    text.add("{section.heading}\n")
    for row in 0..(section.columns.map(column => column.size).max() else 0) {
      text.add(row_text(section.columns.map(column => column.get(row) else blank), widths))
    }
  }

  text + "\n"
}

fn row_text(row: [Cell], widths: [Widths]) -> Text {
  line = List.filled_by(row.size, index => widths[index].cell_text(row[index])).join(" | ")
  "  {line.trim_end()}\n"
}

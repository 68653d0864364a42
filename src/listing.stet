// Lists a machine's code. Each line is decoded from the bytes, as the machine would decode it.
import unicode
import ./machines { Program }
import ./plan { Plan }

pub fn listing(job: Plan, program: Program) -> Text {
  code = program.binary.code
  starts = program.binary.starts
  var rows = List<List<Text>>()
  for position, step in job.steps {
    var address = starts[position], heading = step.heading
    while address < starts[position + 1] {
      (text, size) = program.disassemble(address, job.names)
      bytes = code[address..address + size].map(byte => Int(byte).hex(2)).join(" ")
      var row: List<Text> = ["{address}", bytes, text]
      if heading.take() is some(source) { row.push("; {source}") }
      rows.push(row)
      address += size
    }
  }

  "{program.machine.title}\n{unicode.format_table(rows, [:right])}"
}

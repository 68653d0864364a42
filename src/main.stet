// The command: reads a calculation, runs it on each machine, and prints what they did.
import cli
import io
import scan
import system
import ./calculation { DivisionByZero, OutsideList }
import ./cpu
import ./listing { listing }
import ./machines { Machine, Program, TooMuchCode }
import ./parser
import ./plan { NoRoomForCounter, Plan }
import ./report
import ./trace { write_trace }
import ./word { Word }

// Runs a calculation on four invented processors, and compares their code and memory traffic.
data Options {
  file: cli.FileOrDash?,  // the calculation, which is read from standard input if there's no file
  registers: cpu.RegisterCount = 8,  // how many the stack and load-store machines have
  code: Bool,  // list each machine's code bytes
  trace: Bool,  // show every instruction that's run, side by side
  answers: Bool,  // print just the answers, in full, in place of the table
}

Options is cli.Cli {
  file as "FILE"
  registers as "-r --registers"
  code as "-c --code"
  trace as "-t --trace"
  answers as "-a --answers"
}

fn run(options: Options) {
  bytes = io.reader_or_stdin(options.file?.path()).read_all()
  source = parser.parse(bytes.utf8_lossy())
  job = Plan(source)
  programs = Machine.all.map(machine => machine.compile(job, options.registers))
  compare(job, programs, source.answers(), options)
}

fn compare(job: Plan, programs: [Program], answers: [Word], options: Options) {
  // Nothing is printed until every machine has been checked.
  runs = programs.map(program => program.run(job, answers))
  io.with_stdout(add => {
    if options.code {
      for program in programs { add("{listing(job, program)}\n") }
    }

    if options.trace { write_trace(job, programs, add) }
    add(if options.answers { report.answer_lines(job, answers) } else { report.summary(job, runs) })
  })
}

fn complain(exit_code: u8, message: Str) -> u8 {
  io.report(exit_code, "four-ways: {system.unquoted_line(message)}")
}

fn main() -> u8 {
  options = cli.read<Options>("four-ways") catch e { return cli.report(e) }
  run(options) catch failure {
    return match failure {
      scan.ParseError(e) => complain(1, "line {e.line}, column {e.column}: {e.message}")
      DivisionByZero(e) => complain(1, "line {e.line}: division by zero")
      OutsideList(e) =>
        complain(1, "line {e.line}: index {e.index} is outside {e.name} (0 to {e.size - 1})")
      TooMuchCode(e) => complain(1, "the {e.machine.title} machine's code is over 65,536 bytes")
      NoRoomForCounter(e) => complain(1, "line {e.line}: there's no room for this loop's counter")
      io.Error(e) => complain(2, "{e}")
    }
  }

  0
}

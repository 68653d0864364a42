// The table of figures and answers.
import unicode
import ./machines { Run }
import ./plan { Plan }
import ./word { Word }

pub fn summary(job: Plan, runs: [Run]) -> Text {
  var rows: List<List<Text>> = [
    row("", runs, run => run.machine.title),
    row("code bytes", runs, run => run.code_bytes.with_commas()),
    row("instructions run", runs, run => run.counts.instructions.with_commas()),
    row("bytes fetched", runs, run => run.counts.bytes_fetched.with_commas()),
    row("bytes read", runs, run => run.counts.bytes_read.with_commas()),
    row("bytes written", runs, run => run.counts.bytes_written.with_commas()),
    row("total traffic", runs, run => run.counts.traffic().with_commas()),
    row("temporaries stored", runs, run => run.counts.temporaries_stored.with_commas()),
  ]

  if job.answer_count > 0 { rows.push([]) }
  for variable, name in job.names[..job.answer_count] {
    rows.push(row("{name} =", runs, run => "{run.answers[variable]}"))
  }

  unicode.format_table(rows, [unicode.Align.left] + runs.map(_ => unicode.Align.right))
}

pub fn answer_lines(job: Plan, answers: [Word]) -> Text {
  var text = ""
  for variable, name in job.names[..job.answer_count] { text.add("{name} = {answers[variable]}\n") }
  text
}

fn row(label: Str, runs: [Run], cell: fn(Run) -> Text) -> List<Text> {
  var cells: List<Text> = [label]
  for run in runs { cells.push(cell(run)) }
  cells
}

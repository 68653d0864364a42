// The table of figures and answers.
import unicode
import ./machines { Run }
import ./plan { Plan }
import ./word { Word }

const most_items_shown = 10

// One of the calculation's names, and the variables that it stands for.
data Answer { name: Text, first: Size, list_size: Size? }

fn answers_of(job: Plan) -> List<Answer> {
  var answers = List<Answer>(), first = 0
  while first < job.answer_count {
    list_size = job.lists.owner(u16(first)).map(list => job.lists.size_of(list))
    answers.push(Answer { name: job.names[first], first, list_size })
    first += list_size else 1
  }

  answers
}

pub fn summary(job: Plan, runs: [Run]) -> Text {
  var rows: List<List<Text>> = [
    row("", runs, run => run.machine.title),
    row("code bytes", runs, run => run.code_bytes.with_commas()),
    row("instructions run", runs, run => run.counts.instructions.with_commas()),
    row("bytes fetched", runs, run => run.counts.bytes_fetched.with_commas()),
    row("bytes read", runs, run => run.counts.bytes_read.with_commas()),
    row("bytes written", runs, run => run.counts.bytes_written.with_commas()),
    row("total traffic", runs, run => run.counts.traffic().with_commas()),
    row("temporaries stored", runs, run => run.counts.temporaries_stored.with_commas()),
  ]

  if job.answer_count > 0 { rows.push([]) }
  for answer in answers_of(job) {
    Answer { name, first, list_size } = answer
    if list_size is some(size) {
      for index in 0..min(size, most_items_shown) {
        rows.push(row("{name}[{index}] =", runs, run => "{run.answers[first + index]}"))
      }

      if size > most_items_shown { rows.push(["... {size - most_items_shown} more"]) }
    } else {
      rows.push(row("{name} =", runs, run => "{run.answers[first]}"))
    }
  }

  unicode.format_table(rows, [unicode.Align.left] + runs.map(_ => unicode.Align.right))
}

pub fn answer_lines(job: Plan, values: [Word]) -> Text {
  var text = ""
  for answer in answers_of(job) {
    Answer { name, first, list_size } = answer
    shown = if list_size is some(size) {
      "{values[first..first + size]}"
    } else {
      "{values[first]}"
    }

    text.add("{name} = {shown}\n")
  }

  text
}

fn row(label: Str, runs: [Run], cell: fn(Run) -> Text) -> List<Text> {
  var cells: List<Text> = [label]
  for run in runs { cells.push(cell(run)) }
  cells
}

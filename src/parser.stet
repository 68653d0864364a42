// Reads a calculation. A statement ends at a line break or a semicolon, and # starts a comment.
//
//   statement  = "given" given {"," given}
//              | NAME "=" sum
//              | NAME "[" sum "]" "=" sum
//              | "swap" place "," place
//              | "repeat" sum ["as" NAME] "{" {statement} "}"
//   given      = NAME "=" NUMBER | NAME "=" "[" NUMBER {"," NUMBER} "]" | NAME "[" NUMBER "]"
//   place      = NAME | NAME "[" sum "]"
//   sum        = product {("+" | "-") product}
//   product    = factor {("*" | "/" | "%") factor}
//   factor     = NUMBER | NAME | NAME "[" sum "]" | "-" factor | "(" sum ")"
import scan
import ./calculation { Action, Calculation, Expression, Place, Statement, Variable, max_variables }
import ./lists { Lists }
import ./word { Operator, Word }

// No calculation with more operators than this fits in the memory-to-memory machine, which takes at
// least 5 bytes for each. Stopping here keeps every later walk of a tree within the stack.
const max_operators = 65_536 / 5

// How deep loops, or parentheses and indexes, may go, so that the parser stays within the stack
// too.
const max_nesting = 4096

// Each of these ends a line, as LF does. CR LF comes before CR, so that it ends just one.
const other_line_breaks = ["\r\n", "\r", "\u{b}", "\u{c}", "\u{85}", "\u{2028}", "\u{2029}"]

const blanks = ascii_set(" \t")
const digits = ascii_set("0123456789")
const name_letters = ascii_set_where(c => c is 'a'..='z' | 'A'..='Z' | '0'..='9' | '_')
const sum_operators = [Operator.add, Operator.subtract]
const product_operators = [Operator.multiply, Operator.divide, Operator.remainder]

type Parser {
  input: scan.Scanner,
  lines: scan.LineIndex,
  variables: Map<Text, Variable> = Map(),  // A list's name stands for its first item.
  names: List<Text> = [],
  owners: List<Variable?> = [],
  given: Map<Variable, Word> = Map(),
  loop_variables: Set<Variable> = Set(),  // of the loops that are still open
  operator_count: Int = 0,
}

pub fn parse(source: Str) -> Calculation {
  var text: Text = source.trim_prefix("\u{feff}")
  for line_break in other_line_breaks { text = text.replace(line_break, "\n") }
  var parser = Parser { input: scan.new(text), lines: scan.LineIndex.new(text) }
  statements = parser.block(is_in_loop: false) catch TooDeep {} {
    fail parser.input.error("this is nested too deeply")
  }

  if not parser.input.is_at_end() { fail parser.input.error("this \} closes no loop") }
  Calculation {
    names: parser.names,
    lists: Lists { owners: parser.owners },
    given: parser.given,
    statements,
  }
}

// Reads statements up to a closing brace or the end of the text.
fn Parser.block(edit self, is_in_loop: Bool) -> List<Statement> {
  max_depth max_nesting

  var statements = List<Statement>()
  loop {
    while @eat("\n") or @eat(";") {}
    if @peek() is none | some('}') { return statements }

    if @statement(is_in_loop) is some(statement) { statements.push(statement) }
    if @peek() is not (none | some('\n' | ';' | '}')) {
      fail @input.error("expected the end of the statement")
    }
  }
}

// Reads the statement that starts here. Returns none for a given, which leaves nothing to be run.
fn Parser.statement(edit self, is_in_loop: Bool) -> Statement? {
  start = @input.offset()
  line = @lines.line_at(start)
  name = @name("expected an assignment, a repeat or a given")
  if name == "given" {
    if is_in_loop {
      fail @input.error_at(start, "a given can't be inside a loop")
    }

    @givens()
    return none
  }

  if name == "repeat" { return @repeat(start, line) }

  // A variable or a list may be named swap too.
  is_swap = name == "swap" and @peek() is not some('=' | '[')
  action = if is_swap { @swap() } else { @assignment(name, start) }
  Statement { line, text: @text_since(start), action }
}

// Reads the rest of a loop, after its first word.
fn Parser.repeat(edit self, start: Size, line: Int) -> Statement {
  count = @sum()
  loop_variable = @loop_variable()
  heading = @text_since(start)
  @require_symbol("\{")
  body = @loop_body(loop_variable)
  if not @eat("\}") { fail @input.error_at(start, "this loop has no closing \}") }
  Statement { line, text: heading, action: :repeat(count, loop_variable, body) }
}

// Reads a loop's statements, none of which may assign its variable.
fn Parser.loop_body(edit self, loop_variable: Variable?) -> List<Statement> {
  if loop_variable is some(variable) { _ = @loop_variables.add(variable) }
  body = @block(is_in_loop: true)
  if loop_variable is some(variable) { _ = @loop_variables.swap_remove(variable) }
  body
}

// Reads the rest of an assignment, after the name that it starts with.
fn Parser.assignment(edit self, name: Str, offset: Size) -> Action {
  if @peek() == '[' {
    (list, index) = @item(name, offset)
    @require_symbol("=")
    return :assign(:item(list, index), @sum())
  }

  @require_symbol("=")
  value = @sum()
  :assign(:variable(@assignable(name, offset)), value)
}

// Reads the rest of a swap, after its first word.
fn Parser.swap(edit self) -> Action {
  first = @place()
  @require_symbol(",")
  :swap(first, @place())
}

// Reads one side of a swap, which is both read and assigned.
fn Parser.place(edit self) -> Place {
  (name, start) = @variable_name()
  if @peek() == '[' {
    (list, index) = @item(name, start)
    return :item(list, index)
  }

  variable = @readable(name, start)
  @refuse_loop_variable(variable, start)
  :variable(variable)
}

// Reads "as NAME", if it's there.
fn Parser.loop_variable(edit self) -> Variable? {
  // By itself, eat_keyword would skip line breaks too.
  if @peek() != 'a' or not @input.eat_keyword("as", name_letters) { return none }
  (name, start) = @variable_name()
  @assignable(name, start)
}

fn Parser.givens(edit self) {
  loop {
    (name, start) = @variable_name()
    if @variables.has(name) { fail @input.error_at(start, "{name} already has a value") }
    if @eat("[") {
      size = @signed_number()
      @require_symbol("]")
      _ = @define_list(name, size, start)
    } else {
      @require_symbol("=")
      is_list = @eat("[")
      values = if is_list { @list_values() } else { [@signed_number()] }
      first = if is_list { @define_list(name, values.size, start) } else { @define(name, start) }
      for index, value in values { @given[u16(first + index)] = value }
    }

    if not @eat(",") { return }
  }
}

// Reads a list's numbers and its closing bracket.
fn Parser.list_values(edit self) -> List<Word> {
  if @eat("]") { return [] }
  var values: List<Word> = [@signed_number()]
  while @eat(",") {
    while @eat("\n") {}
    values.push(@signed_number())
  }

  @require_symbol("]")
  values
}

fn Parser.sum(edit self) -> Expression {
  var result = @product()
  while @operator(sum_operators) is some(operator) {
    result = :binary(operator, result, @product())
  }

  result
}

fn Parser.product(edit self) -> Expression {
  var result = @factor()
  while @operator(product_operators) is some(operator) {
    result = :binary(operator, result, @factor())
  }

  result
}

fn Parser.factor(edit self) -> Expression {
  max_depth max_nesting

  if @eat("(") {
    inner = @sum()
    @require_symbol(")")
    @refuse_index()
    return inner
  }

  is_negative = @eat("-")
  if @peek() is some('0'..='9') {
    value = @number(is_negative)
    @refuse_index()
    return :constant(value)
  }

  if is_negative {
    @count_operator()
    return :binary(:subtract, :constant(0), @factor())
  }

  start = @input.offset()
  name = @name("expected a number, a name or (")
  if @peek() == '[' {
    (list, index) = @item(name, start)
    return :item(list, index)
  }

  :variable(@readable(name, start))
}

// Reads the index that follows a name, and returns the list and the index.
fn Parser.item(edit self, name: Str, offset: Size) -> (Variable, Expression) {
  list = @list_named(name) else fail @input.error_at(offset, "{name} isn't a list")
  @require_symbol("[")
  index = @sum()
  @require_symbol("]")
  @refuse_index()
  (list, index)
}

fn Parser.list_named(self, name: Str) -> Variable? { @owners[try @variables.get(name)] }

fn Parser.refuse_index(edit self) {
  if @peek() == '[' { fail @input.error("only a list can have an index") }
}

fn Parser.operator(edit self, choices: [Operator]) -> Operator? {
  for operator in choices {
    if @eat(operator.symbol) {
      @count_operator()
      return operator
    }
  }

  none
}

fn Parser.count_operator(edit self) {
  @operator_count += 1
  if @operator_count > max_operators {
    fail @input.error("there are too many operators to fit in a machine's code")
  }
}

fn Parser.signed_number(edit self) -> Word {
  is_negative = @eat("-")
  @number(is_negative)
}

fn Parser.number(edit self, is_negative: Bool) -> Word {
  start = @next_offset()
  written = @input.eat_while(digits)
  if written.is_empty() { fail @input.error("expected a number") }
  if written.to_int() is some(size)
      and i32.of(if is_negative { -size } else { size }) is some(value) {
    return value
  }

  fail @input.error_at(start, "a number has to be from -2147483648 to 2147483647")
}

fn Parser.name(edit self, complaint: Str) -> Text {
  if @peek() is not some('a'..='z' | 'A'..='Z' | '_') { fail @input.error(complaint) }
  @input.eat_while(name_letters)
}

// Reads a name that's to be given a value, and returns it with its offset.
fn Parser.variable_name(edit self) -> (Text, Size) {
  start = @next_offset()
  name = @name("expected a name")
  if name is "given" | "repeat" { fail @input.error_at(start, "{name} can't be a name") }
  (name, start)
}

// Returns the variable that a statement is to read, and refuses a name that has no value yet.
fn Parser.readable(self, name: Str, offset: Size) -> Variable {
  variable = @variables.get(name) else fail @input.error_at(offset, "{name} has no value yet")
  @refuse_list(variable, offset)
  variable
}

// Returns the variable that a statement is to assign, which is added if it's new.
fn Parser.assignable(edit self, name: Str, offset: Size) -> Variable {
  variable = @variables.get(name) else return @define(name, offset)
  @refuse_list(variable, offset)
  @refuse_loop_variable(variable, offset)
  variable
}

fn Parser.refuse_loop_variable(self, variable: Variable, offset: Size) {
  if @loop_variables.has(variable) {
    name = @names[variable]
    fail @input.error_at(offset, "{name} can't be assigned inside the loop that it counts")
  }
}

fn Parser.refuse_list(self, variable: Variable, offset: Size) {
  if @owners[variable] is not none {
    fail @input.error_at(offset, "{@names[variable]} is a list, so it needs an index")
  }
}

// Adds a new variable.
fn Parser.define(edit self, name: Str, offset: Size) -> Variable {
  if @names.size >= max_variables {
    fail @input.error_at(offset, "a machine has room for only {max_variables} variables")
  }

  variable = u16(@names.size)
  @variables[name] = variable
  @names.push(name)
  @owners.push(none)
  variable
}

// Adds a new list, and returns its first item.
fn Parser.define_list(edit self, name: Str, size: Int, offset: Size) -> Variable {
  if size < 1 {
    fail @input.error_at(offset, "a list needs at least one item")
  }

  if size > max_variables - @names.size {
    room = "a machine has room for only {max_variables} variables and items"
    fail @input.error_at(offset, "{name} doesn't fit, since {room}")
  }

  list = u16(@names.size)
  @variables[name] = list
  @names.push(name)
  @names.grow_by(size - 1, "")
  @owners.grow_by(size, list)
  list
}

// Returns what has been read since an offset, with no comment and with single spaces.
fn Parser.text_since(self, start: Size) -> Text {
  @input.text_since(start).cut('#').0.words().list().join(" ")
}

// Skips blanks and a comment, but not a line break.
fn Parser.skip_blanks(edit self) {
  @input.skip_while(blanks)
  if @input.eat("#") { _ = @input.eat_until('\n') }
}

// Returns the next byte after any blanks.
fn Parser.peek(edit self) -> u8? {
  @skip_blanks()
  @input.peek_byte()
}

// Returns where the next thing to be read starts, after any blanks.
fn Parser.next_offset(edit self) -> Size {
  @skip_blanks()
  @input.offset()
}

fn Parser.eat(edit self, symbol: Str) -> Bool {
  @skip_blanks()
  @input.eat(symbol)
}

fn Parser.require_symbol(edit self, symbol: Str) {
  if not @eat(symbol) { fail @input.error("expected {symbol}") }
}

#!/usr/bin/env python3
"""Takes the hex bytes that the built program lists, and executes them on emulators written from the
machines' descriptions. Every figure, answer and line of assembly has to match what it printed, and
so does every cell of the trace, with its items, its value and its mark."""
import os
import random
import re
import subprocess
from dataclasses import dataclass, field

MACHINES = ["accumulator", "stack", "memory-memory", "load-store"]
MNEMONICS = {3: "jgt", 4: "jle", 5: "add", 6: "sub", 7: "mul", 8: "div", 9: "rem"}
OPERATIONS = {"+": 5, "-": 6, "*": 7, "/": 8, "%": 9}


def arithmetic(operation, x, y):
    if operation >= 8:
        quotient = abs(x) // abs(y) * (1 if (x < 0) == (y < 0) else -1)
        exact = quotient if operation == 8 else x - quotient * y
    else:
        exact = {5: x + y, 6: x - y, 7: x * y}[operation]
    return (exact + 2**31) % 2**32 - 2**31


def all_words(values):
    return [word for words in values.values() for word in words]


@dataclass
class Listing:
    """One machine's code. The assembly and the headings are by address."""
    title: str
    code: bytes = b""
    assembly: dict = field(default_factory=dict)
    headings: dict = field(default_factory=dict)


@dataclass
class Cell:
    """What the trace should show for one executed instruction."""
    assembly: str = ""
    value: str = ""
    mark: str = ""
    items: list = field(default_factory=list)


@dataclass
class Value:
    """A number, where it was computed or read, and where it was then stored as a temporary. It has a
    statement and a step only if arithmetic or a look-up made it."""
    number: int
    statement: int = 0
    step: int = 0
    computed_at: Cell = None
    stored_at: Cell = None


@dataclass
class Section:
    """The cells under one heading of the trace."""
    heading: str
    cells: list = field(default_factory=list)


class Emulator:
    def __init__(self, listing, calculation, register_count):
        self.listing, self.swap_headings, self.pc = listing, calculation.swap_headings, 0
        # Each word of memory has a name, which for an item is its list's.
        self.names = [name for name, words in calculation.first.items() for _ in words]
        given = all_words(calculation.first)
        self.memory = {address: Value(number) for address, number in enumerate(given)}
        self.registers, self.stack = [Value(0)] * register_count, []
        self.sections, self.cell, self.shown, self.is_halted = [], None, None, False
        self.assigned_indexes = []  # of the items that this statement has assigned
        self.steps = self.fetched = self.read = self.written = self.temporaries = 0

    def take(self, size, signed=False):
        self.pc += size
        self.fetched += size
        return int.from_bytes(self.listing.code[self.pc - size:self.pc], "little", signed=signed)

    def address(self):
        address = self.take(2)
        if address >= 0x8000:
            return address, f"%t{address - 0x7fff}"
        count = len(self.names)
        return address, self.names[address] if address < count else f"%n{address - count + 1}"

    def operand(self, mode):
        if mode == 1:
            address, name = self.address()
            self.read += 4
            value = self.memory.get(address, Value(0))
            return value if address >= 0x8000 else self.copied(value), name
        value = self.take({2: 1, 3: 4}[mode], signed=True)
        return Value(value), f"#{value}"

    def item(self, start, index):
        """Returns the address of an item, which has to be inside its list."""
        name = self.names[start]
        assert start == self.names.index(name) and 0 <= index.number < self.names.count(name)
        self.cell.items.append(f"{name}[{index.number}]")
        return start + index.number

    def look_up(self, start, index):
        self.use(index)
        self.read += 4
        return self.computed(self.memory[self.item(start, index)].number)

    def item_to_assign(self, start, index):
        self.assigned_indexes.append(index)
        return self.item(start, index)

    def source(self, is_item, mode):
        if not is_item:
            return self.operand(mode)
        (start, name), (index, shown) = self.address(), self.operand(mode)
        return self.look_up(start, index), f"{name}[{shown}]"

    def target(self, mode):
        if not mode:
            return self.address()
        (start, name), (index, shown) = self.address(), self.operand(mode)
        self.use(index)
        return self.item_to_assign(start, index), f"{name}[{shown}]"

    def show(self, value):
        self.cell.value, self.shown = str(value.number), value
        return value

    # The marks come from the flow of values, and not from addresses or register numbers. An operand
    # that this same statement computed is a temporary value. It gets a * where it was stored, or if
    # it never was, a + where it was computed, provided that the other operand was computed later.
    # An index is an operand too. Nothing waits for an item that the same instruction reads.
    def use(self, *operands):
        partial = [value for value in operands if self.is_computed_here(value)]
        for value in partial:
            if value.stored_at:
                value.stored_at.mark = "*"
            elif any(self.steps > other.step > value.step for other in partial):
                value.computed_at.mark = "+"

    # A swap has to keep the value that it assigns last, and each index that it computes. Each gets
    # a * where it was stored, or else a + where this statement first handled it.
    def mark_swap(self):
        computed_indexes = [index for index in self.assigned_indexes if self.is_computed_here(index)]
        for value in [self.shown, *computed_indexes]:
            if self.is_recent(value.stored_at):
                value.stored_at.mark = "*"
            else:
                (value.computed_at if self.is_recent(value.computed_at) else self.cell).mark = "+"

    def is_computed_here(self, value):
        return value.statement == len(self.sections)

    def is_recent(self, cell):
        return any(cell is other for other in self.sections[-1].cells)

    def copied(self, value):
        return Value(value.number, computed_at=self.cell)

    def computed(self, number):
        return Value(number, len(self.sections), self.steps, self.cell)

    def compute(self, operation, x, y):
        self.use(x, y)
        return self.computed(arithmetic(operation, x.number, y.number))

    def store(self, place, value):
        self.written += 4
        self.memory[place[0]] = self.show(value)
        if place[0] >= 0x8000:
            self.temporaries += 1
            value.stored_at = self.cell
        return place[1]

    def jump(self, operation, value):
        target = self.take(2)
        if (value.number > 0) == (operation == 3):
            self.pc, self.cell.value = target, "taken"
        return target

    # Each of these executes the rest of one instruction, and returns it in assembly language.
    def accumulator(self, operation, is_item, mode):
        held = self.registers[0]
        if (operation, is_item, mode) == (1, 1, 0):
            start, name = self.address()
            self.registers[0] = self.show(self.look_up(start, held))
            return f"load {name}[]"
        if operation == 2:
            assert bool(is_item) == bool(mode)
            return f"store {self.store(self.target(mode), held)}"
        if operation in (3, 4):
            return f"{MNEMONICS[operation]} {self.jump(operation, held)}"
        value, name = self.source(is_item, mode)
        self.registers[0] = self.show(value if operation == 1 else self.compute(operation, held, value))
        return f"{MNEMONICS.get(operation, 'load')} {name}"

    def stack_machine(self, operation, is_item, mode):
        if is_item:
            (start, name), index = self.address(), self.stack.pop()
            if operation == 1:
                self.stack.append(self.show(self.look_up(start, index)))
                return f"push {name}[]"
            value = self.stack.pop()
            self.use(index, value)
            return f"pop {self.store((self.item_to_assign(start, index), name), value)}[]"
        if operation == 1:
            value, name = self.operand(mode)
            self.stack.append(self.show(value))
            assert len(self.stack) <= len(self.registers)
            return f"push {name}"
        top = self.stack.pop()
        if operation == 2:
            return f"pop {self.store(self.address(), top)}"
        if operation in (3, 4):
            return f"{MNEMONICS[operation]} {self.jump(operation, top)}"
        self.stack.append(self.show(self.compute(operation, self.stack.pop(), top)))
        return MNEMONICS[operation]

    def memory_memory(self, operation, first, second):
        index_mode = items = 0
        if operation == 10:
            index_mode, items, opcode = first, second, self.take(1)
            operation, first, second = opcode >> 4, opcode >> 2 & 3, opcode & 3
        if operation in (3, 4):
            value, name = self.operand(1)
            return f"{MNEMONICS[operation]} {name}, {self.jump(operation, value)}"
        place = self.target(index_mode)
        if operation == 1:
            value, name = self.source(items & 1, second)
            return f"move {self.store(place, value)}, {name}"
        (x, left), (y, right) = self.source(items & 2, first), self.source(items & 1, second)
        target = self.store(place, self.compute(operation, x, y))
        return f"{MNEMONICS[operation]} {target}, {left}, {right}"

    def load_store(self, operation, is_item, mode):
        registers = self.registers
        r, s = divmod(self.take(1), 16)
        if is_item:
            start, name = self.address()
            if operation == 1:
                registers[r] = self.show(self.look_up(start, registers[s]))
                return f"load r{r}, {name}[r{s}]"
            self.use(registers[s], registers[r])
            self.store((self.item_to_assign(start, registers[s]), name), registers[r])
            return f"store {name}[r{s}], r{r}"
        if operation == 1:
            registers[r], name = self.operand(mode) if mode else (registers[s], f"r{s}")
            if not self.is_recent(registers[r].computed_at):
                registers[r] = self.copied(registers[r])
            self.show(registers[r])
            return f"{'load' if mode else 'move'} r{r}, {name}"
        if operation == 2:
            return f"store {self.store(self.address(), registers[r])}, r{r}"
        if operation in (3, 4):
            return f"{MNEMONICS[operation]} r{r}, {self.jump(operation, registers[r])}"
        assert mode != 1
        u = None if mode else self.take(1) >> 4
        value, name = self.operand(mode) if mode else (registers[u], f"r{u}")
        registers[r] = self.show(self.compute(operation, registers[s], value))
        return f"{MNEMONICS[operation]} r{r}, r{s}, {name}"

    def step(self):
        handlers = [self.accumulator, self.stack_machine, self.memory_memory, self.load_store]
        execute, listed = handlers[MACHINES.index(self.listing.title)], self.listing.assembly[self.pc]
        self.cell = Cell(listed)
        self.sections[-1].cells.append(self.cell)
        self.steps += 1
        opcode = self.take(1)
        self.is_halted = opcode == 0
        text = execute(opcode >> 4, opcode >> 2 & 3, opcode & 3) if opcode else "halt"
        assert text == listed, (text, listed)

    def run_statement(self):
        heading = self.listing.headings[self.pc]
        self.sections.append(Section(heading))
        self.assigned_indexes = []
        self.step()
        while not self.is_halted and self.pc not in self.listing.headings:
            self.step()
        if heading in self.swap_headings:
            self.mark_swap()

    def run(self):
        while not self.is_halted:
            self.run_statement()

    def figures(self):
        """Returns them in the order of the table's rows."""
        traffic = [self.fetched, self.read, self.written]
        return [len(self.listing.code), self.steps, *traffic, sum(traffic), self.temporaries]

    def answers(self):
        return [self.memory[address].number for address in range(len(self.names))]


# An expression is a number, a name, ("-", operand), ("[", list, index) or (operator, left, right).
def expression(height, scope):
    if random.random() < 0.1:
        return "-", expression(height, scope)
    if scope.lists and random.random() < (0.15 if height else 0.4):
        return item(height, scope)
    if height == 0 or random.random() < 0.15:
        if scope.variables and random.random() < 0.7:
            return random.choice(scope.variables)
        return random.choice([1, -128, 128, 70000, -2**31])
    operator = random.choice("++--**/%")
    right = expression(height - 1, scope)
    if operator in "/%" and not isinstance(right, int):
        right = "+", ("*", right, 2), 1
    return operator, expression(height - 1, scope), right


# A loop's variable is below 4, and so is each item of the list `small`, which nothing assigns.
def item(height, scope):
    name = random.choice(scope.lists)
    size = len(scope.first[name])
    index = random.choice([random.randrange(size), *scope.loop_variables])
    if height and random.random() < 0.6:
        index = "%", ("+", ("%", expression(height - 1, scope), 4), 4), 4
    if random.random() < 0.2 and not (isinstance(index, int) and index >= 4):
        index = "[", "small", index
    return "[", name, index


def written(term, least_precedence=1):
    if not isinstance(term, tuple):
        return str(term)
    if len(term) == 2:
        return f"-{written(term[1], 3)}"
    if term[0] == "[":
        return f"{term[1]}[{written(term[2])}]"
    precedence = 1 if term[0] in "+-" else 2
    text = f"{written(term[1], precedence)} {term[0]} {written(term[2], precedence + 1)}"
    return f"({text})" if precedence < least_precedence else text


def evaluate(term, values, reached):
    """Adds each item that's read to `reached`."""
    if not isinstance(term, tuple):
        return term if isinstance(term, int) else values[term][0]
    if term[0] == "[":
        return values[term[1]][locate(term, values, reached)]
    operator, *sides = term if len(term) == 3 else ("-", 0, term[1])
    return arithmetic(OPERATIONS[operator], *(evaluate(side, values, reached) for side in sides))


def locate(term, values, reached):
    index = evaluate(term[2], values, reached)
    reached.append(f"{term[1]}[{index}]")
    return index


def find(place, values, reached):
    """Returns the words of a variable or a list, and the place's position among them."""
    if isinstance(place, str):
        return values[place], 0
    return values[place[1]], locate(place, values, reached)


@dataclass
class Outcome:
    """What the trace should show under one heading: the items that are reached, and the value that's
    assigned. That's the last of the values shown, unless `shown_at` says otherwise."""
    heading: str
    items: list
    value: int | None
    shown_at: int = -1


# A place is a variable's name or an item. A statement's `follow` changes `values` as the statement
# would, and yields an Outcome for each heading that it passes.
@dataclass
class Assignment:
    heading: str
    place: object
    term: object

    def follow(self, values):
        reached = []
        value = evaluate(self.term, values, reached)
        words, position = find(self.place, values, reached)
        words[position] = value
        yield Outcome(self.heading, reached, value)


@dataclass
class Swap:
    heading: str
    places: list

    def follow(self, values):
        reached, found = [], []
        for place in self.places:
            found.append(find(place, values, reached))
            if not isinstance(place, str):
                reached.append(reached[-1])  # The item is both read and assigned.
        (a, i), (b, j) = found
        a[i], b[j] = b[j], a[i]
        yield Outcome(self.heading, reached, value=None)  # It may end with either of its values.


@dataclass
class Loop:
    heading: str
    count: object
    variable: str | None
    body: list

    def follow(self, values):
        reached = []
        passes = evaluate(self.count, values, reached)
        yield Outcome(self.heading, reached, passes)
        if self.variable:
            values[self.variable][0] = 0
            # After the 0, the counter may be loaded for the test on the way in.
            yield Outcome(f"{self.heading} (start at 0)", [], 0, shown_at=0)
        for done in range(1, passes + 1):
            yield from follow(self.body, values)
            if self.variable:
                values[self.variable][0] = done
                yield Outcome(f"{self.heading} (count up)", [], done)
            yield Outcome(f"{self.heading} (count down)", [], passes - done)


def follow(statements, values):
    for statement in statements:
        yield from statement.follow(values)


class Calculation:
    def __init__(self, most_names, has_lists, has_swaps):
        self.most_names, self.has_swaps, self.lines = most_names, has_swaps, []
        self.first = {}  # each name's words at the start
        self.variables, self.lists, self.loop_variables = [], [], []
        self.swap_headings = set()
        if has_lists:
            self.give("small", [2, 0, 3, 1])
        for index in range(random.randint(1, most_names)):
            is_list = has_lists and (index == 0 or random.random() < 0.3)
            size = random.choice([4, 10, 11, 200]) if is_list else 1
            self.give(f"v{index}", [random.randrange(-2**31, 2**31) for _ in range(size)])
            (self.lists if is_list else self.variables).append(f"v{index}")
        self.statements = [self.statement(0) for _ in range(4 + most_names // 4)]
        self.source = "\n".join(self.lines)

    def give(self, name, words):
        self.first[name] = words
        self.lines.append(f"given {name} = {words if len(words) > 1 else words[0]}")

    def free_variables(self):
        return [name for name in self.variables if name not in self.loop_variables]

    def variable_to_assign(self):
        free = self.free_variables()
        if free and not (len(self.first) < self.most_names and random.random() < 0.3):
            return random.choice(free)
        name = f"v{len(self.first)}"
        self.first[name] = [0]
        self.variables.append(name)
        return name

    def statement(self, depth):
        if depth < 2 and random.random() < 0.3:
            return self.loop(depth)
        if self.has_swaps and (self.lists or self.free_variables()) and random.random() < 0.6:
            is_by_index = self.lists and random.random() < 0.2
            return self.swap_by_index() if is_by_index else self.swap(self.place(), self.place())
        term = expression(random.randrange(6), self)
        is_item = self.lists and random.random() < 0.5
        place = item(random.randrange(4), self) if is_item else self.variable_to_assign()
        return self.assignment(place, term)

    def line(self, text, ending=""):
        """Adds a statement's line, and returns its heading."""
        self.lines.append(text + ending)
        return f"line {len(self.lines)}: {text}"

    def loop(self, depth):
        count = random.choice([3, ("%", expression(1, self), 5)])
        names = [self.variable_to_assign()] if self.lists and random.random() < 0.7 else []
        heading = self.line(" as ".join([f"repeat {written(count)}", *names]), " {")
        outer = self.loop_variables
        self.loop_variables = outer + names
        body = [self.statement(depth + 1) for _ in range(2)]
        self.loop_variables = outer
        self.lines.append("}")
        return Loop(heading, count, names[0] if names else None, body)

    def assignment(self, place, term):
        return Assignment(self.line(f"{written(place)} = {written(term)}"), place, term)

    def place(self):
        if self.free_variables() and (not self.lists or random.random() < 0.5):
            return random.choice(self.free_variables())
        return item(random.randrange(4), self)

    def swap(self, *places):
        a, b = random.sample(places, 2)
        heading = self.line(f"swap {written(a)}, {written(b)}")
        self.swap_headings.add(heading)
        return Swap(heading, [a, b])

    # Sets a variable, and swaps the item that it's the index of, often with that same variable.
    def swap_by_index(self):
        heading, index = self.line("repeat 1", " {"), self.variable_to_assign()
        body = [self.assignment(index, random.randrange(4))]
        other = random.choice([index, self.place()])
        body.append(self.swap(("[", random.choice(self.lists), index), other))
        self.lines.append("}")
        return Loop(heading, count=1, variable=None, body=body)


def run_program(source, register_count):
    command = [os.environ["PROGRAM"], "--code", "--trace", "--registers", str(register_count)]
    return subprocess.run(command, input=source, text=True, capture_output=True, check=True).stdout


@dataclass
class Report:
    """What the program printed about one machine."""
    listing: Listing
    trace: list
    figures: list


def read_output(output):
    """Returns a Report for each machine, and the words in each row of the answers."""
    parts = output.strip().split("\n\n")
    listings, (_legend, *pages, figures, answers) = parts[:4], parts[4:]
    reports = [Report(read_listing(listing), read_trace(pages, column), read_figures(figures, column))
               for column, listing in enumerate(listings)]
    return reports, [row.split() for row in answers.split("\n")]


def read_listing(text):
    title, *lines = text.split("\n")
    listing = Listing(title)
    for line in lines:
        instruction, _, heading = line.partition("; ")
        address, encoded, assembly = re.split(" {2,}", instruction.strip())
        assert int(address) == len(listing.code)
        listing.assembly[int(address)] = assembly
        if heading:
            listing.headings[int(address)] = heading
        listing.code += bytes.fromhex(encoded)
    return listing


def read_figures(table, column):
    return [int(row.split()[-4:][column].replace(",", "")) for row in table.split("\n")[1:]]


def read_trace(pages, column):
    sections = []
    for line in [line for page in pages for line in page.split("\n")[1:]]:
        if not line.startswith(" "):
            sections.append(Section(line))
        elif text := line.split("|")[column].strip():
            pattern = r"(.+?)(?: \((.+)\))?(?: {2,}(\S+)(?: ([*+]))?)?"
            assembly, items, value, mark = re.fullmatch(pattern, text).groups("")
            sections[-1].cells.append(Cell(assembly, value, mark, items.split(", ") if items else []))
    return [section for section in sections if section.cells]


def answer_rows(values):
    for name, words in values.items():
        for index, word in enumerate(words[:10]):
            yield [f"{name}[{index}]" if len(words) > 1 else name, "=", *[str(word)] * 4]
        if len(words) > 10:
            yield ["...", str(len(words) - 10), "more"]


def check_against_emulator(report, emulator, values, case):
    """The listed bytes have to give the figures, the answers and every cell of the trace."""
    emulator.run()
    assert emulator.figures() == report.figures, (case, emulator.figures(), report.figures)
    assert emulator.answers() == all_words(values), case
    for shown, expected in zip(report.trace, emulator.sections, strict=True):
        assert shown == expected, (case, shown, expected)


def check_against_statements(trace, outcomes, case):
    """The trace has to follow the statements, with their values and every item that they name."""
    sections = [section for section in trace if section.heading not in ("start", "finish")]
    for section, expected in zip(sections, outcomes, strict=True):
        assert section.heading == expected.heading, (case, section.heading, expected)
        items = [name for cell in section.cells for name in cell.items]
        assert sorted(items) == sorted(expected.items), (case, items, expected)
        if expected.value is not None:
            shown = [cell.value for cell in section.cells if cell.value not in ("", "taken")]
            assert int(shown[expected.shown_at]) == expected.value, (case, shown, expected)


def check(calculation, register_count):
    values = {name: list(words) for name, words in calculation.first.items()}
    outcomes = list(follow(calculation.statements, values))
    reports, answers = read_output(run_program(calculation.source, register_count))

    assert [report.listing.title for report in reports] == MACHINES
    assert answers == list(answer_rows(values)), calculation.source
    for report in reports:
        case = calculation.source, register_count, report.listing.title
        emulator = Emulator(report.listing, calculation, register_count)
        check_against_emulator(report, emulator, values, case)
        check_against_statements(report.trace, outcomes, case)


random.seed(1)
for trial in range(1000):
    register_count = random.choice([2, 2, 3, 4, 5, 8, 16, random.randint(2, 16)])
    has_lists, has_swaps = 300 <= trial < 900, trial >= 600
    check(Calculation(random.choice([4, 4, 10, 24]), has_lists, has_swaps), register_count)

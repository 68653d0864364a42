#!/usr/bin/env python3
"""Takes the hex bytes that the built program lists, and executes them on emulators written from the
machines' descriptions. Every figure, answer and line of assembly has to match what it printed, and
so does every cell of the trace, with its value and its mark."""
import os
import random
import re
import subprocess
from dataclasses import dataclass

MACHINES = ["accumulator", "stack", "memory-memory", "load-store"]
MNEMONICS = {3: "jgt", 4: "jle", 5: "add", 6: "sub", 7: "mul", 8: "div", 9: "rem"}
OPERATIONS = {"+": 5, "-": 6, "*": 7, "/": 8, "%": 9}


def arithmetic(operation, x, y):
    if operation >= 8:
        quotient = abs(x) // abs(y) * (1 if (x < 0) == (y < 0) else -1)
        exact = quotient if operation == 8 else x - quotient * y
    else:
        exact = {5: x + y, 6: x - y, 7: x * y}[operation]
    return (exact + 2**31) % 2**32 - 2**31


@dataclass
class Cell:
    """What the trace should show for one executed instruction."""
    assembly: str = ""
    value: str = ""
    mark: str = ""


@dataclass
class Value:
    """A number, and if arithmetic made it, where that was and where it was then stored."""
    number: int
    statement: int = 0
    step: int = 0
    computed_at: Cell = None
    stored_at: Cell = None


class Emulator:
    def __init__(self, code, names, given, register_count):
        self.code, self.names, self.pc = code, names, 0
        self.memory = {address: Value(number) for address, number in enumerate(given)}
        self.registers, self.stack = [Value(0)] * register_count, []
        self.sections, self.cell = [], None
        self.steps = self.fetched = self.read = self.written = self.temporaries = 0

    def take(self, size, signed=False):
        self.pc += size
        self.fetched += size
        return int.from_bytes(self.code[self.pc - size:self.pc], "little", signed=signed)

    def address(self):
        address = self.take(2)
        if address >= 0x8000:
            return address, f"%t{address - 0x7fff}"
        count = len(self.names)
        return address, self.names[address] if address < count else f"%n{address - count + 1}"

    def operand(self, mode):
        if mode == 1:
            address, name = self.address()
            self.read += 4
            return self.memory.get(address, Value(0)), name
        value = self.take({2: 1, 3: 4}[mode], signed=True)
        return Value(value), f"#{value}"

    def show(self, value):
        self.cell.value = str(value.number)
        return value

    # The marks come from the flow of values, and not from addresses or register numbers. An operand
    # that this same statement computed is a temporary value. It gets a * where it was stored, or if
    # it never was, a + where it was computed, provided that the other operand was computed later.
    def compute(self, operation, x, y):
        statement = len(self.sections)
        partial = [value for value in (x, y) if value.statement == statement]
        for value in partial:
            if value.stored_at:
                value.stored_at.mark = "*"
            elif any(other.step > value.step for other in partial):
                value.computed_at.mark = "+"
        return Value(arithmetic(operation, x.number, y.number), statement, self.steps, self.cell)

    def store(self, place, value):
        self.written += 4
        self.temporaries += place[0] >= 0x8000
        self.memory[place[0]] = self.show(value)
        value.stored_at = self.cell
        return place[1]

    def jump(self, operation, value):
        target = self.take(2)
        if (value.number > 0) == (operation == 3):
            self.pc, self.cell.value = target, "taken"
        return target

    # Each of these executes the rest of one instruction, and returns it in assembly language.
    def accumulator(self, operation, _, mode):
        held = self.registers[0]
        if operation == 2:
            return f"store {self.store(self.address(), held)}"
        if operation in (3, 4):
            return f"{MNEMONICS[operation]} {self.jump(operation, held)}"
        value, name = self.operand(mode)
        self.registers[0] = self.show(value if operation == 1 else self.compute(operation, held, value))
        return f"{MNEMONICS.get(operation, 'load')} {name}"

    def stack_machine(self, operation, _, mode):
        if operation == 1:
            value, name = self.operand(mode)
            self.stack.append(self.show(value))
            assert len(self.stack) <= len(self.registers)
            return f"push {name}"
        top = self.stack.pop()
        if operation == 2:
            return f"pop {self.store(self.address(), top)}"
        if operation in (3, 4):
            return f"{MNEMONICS[operation]} {self.jump(operation, top)}"
        self.stack.append(self.show(self.compute(operation, self.stack.pop(), top)))
        return MNEMONICS[operation]

    def memory_memory(self, operation, first, second):
        if operation in (3, 4):
            value, name = self.operand(1)
            return f"{MNEMONICS[operation]} {name}, {self.jump(operation, value)}"
        place = self.address()
        if operation == 1:
            value, name = self.operand(second)
            return f"move {self.store(place, value)}, {name}"
        (x, left), (y, right) = self.operand(first), self.operand(second)
        target = self.store(place, self.compute(operation, x, y))
        return f"{MNEMONICS[operation]} {target}, {left}, {right}"

    def load_store(self, operation, _, mode):
        registers = self.registers
        r, s = divmod(self.take(1), 16)
        if operation == 1:
            registers[r], name = self.operand(mode) if mode else (registers[s], f"r{s}")
            self.show(registers[r])
            return f"{'load' if mode else 'move'} r{r}, {name}"
        if operation == 2:
            return f"store {self.store(self.address(), registers[r])}, r{r}"
        if operation in (3, 4):
            return f"{MNEMONICS[operation]} r{r}, {self.jump(operation, registers[r])}"
        assert mode != 1
        u = None if mode else self.take(1) >> 4
        value, name = self.operand(mode) if mode else (registers[u], f"r{u}")
        registers[r] = self.show(self.compute(operation, registers[s], value))
        return f"{MNEMONICS[operation]} r{r}, r{s}, {name}"

    def run(self, machine, assembly):
        handlers = [self.accumulator, self.stack_machine, self.memory_memory, self.load_store]
        while True:
            (listed, heading), opcode = assembly[self.pc], self.take(1)
            if heading:
                self.sections.append((heading, []))
            self.cell = Cell(listed)
            self.sections[-1][1].append(self.cell)
            self.steps += 1
            text = handlers[machine](opcode >> 4, opcode >> 2 & 3, opcode & 3) if opcode else "halt"
            assert text == listed, (text, listed)
            if not opcode:
                break
        traffic = [self.fetched, self.read, self.written]
        answers = [self.memory.get(address, Value(0)).number for address in range(len(self.names))]
        return [len(self.code), self.steps, *traffic, sum(traffic), self.temporaries, *answers]


# An expression is a number, a name, ("-", operand) or (operator, left, right).
def expression(height, names):
    if random.random() < 0.1:
        return "-", expression(height, names)
    if height == 0 or random.random() < 0.15:
        if names and random.random() < 0.7:
            return random.choice(names)
        return random.choice([1, -128, 128, 70000, -2**31])
    operator = random.choice("++--**/%")
    right = expression(height - 1, names)
    if operator in "/%" and not isinstance(right, int):
        right = "+", ("*", right, 2), 1
    return operator, expression(height - 1, names), right


def written(term, least_precedence=1):
    if not isinstance(term, tuple):
        return str(term)
    if len(term) == 2:
        return f"-{written(term[1], 3)}"
    precedence = 1 if term[0] in "+-" else 2
    text = f"{written(term[1], precedence)} {term[0]} {written(term[2], precedence + 1)}"
    return f"({text})" if precedence < least_precedence else text


def evaluate(term, values):
    if not isinstance(term, tuple):
        return term if isinstance(term, int) else values[term]
    operator, left, right = term if len(term) == 3 else ("-", 0, term[1])
    return arithmetic(OPERATIONS[operator], evaluate(left, values), evaluate(right, values))


class Calculation:
    def __init__(self, most_names):
        self.most_names = most_names
        self.given = [random.randrange(-2**31, 2**31) for _ in range(random.randint(1, most_names))]
        self.names = [f"v{index}" for index in range(len(self.given))]
        self.lines = [f"given {name} = {value}" for name, value in zip(self.names, self.given)]
        self.statements = [self.statement(0) for _ in range(4 + most_names // 4)]

    # Returns a heading, an expression, and the name that it's assigned to or the loop's body.
    def statement(self, depth):
        if depth < 2 and random.random() < 0.3:
            count = random.choice([3, ("%", expression(1, self.names), 5)])
            heading = f"line {len(self.lines) + 1}: repeat {written(count)}"
            self.lines.append(f"repeat {written(count)} {{")
            body = [self.statement(depth + 1) for _ in range(2)]
            self.lines.append("}")
            return heading, count, body
        term, name = expression(random.randrange(6), self.names), random.choice(self.names)
        if len(self.names) < self.most_names and random.random() < 0.3:
            name = f"v{len(self.names)}"
            self.names.append(name)
        self.lines.append(f"{name} = {written(term)}")
        return f"line {len(self.lines)}: {self.lines[-1]}", term, name


def follow(statements, values):
    """Yields the heading of each statement that's executed, and the value that it ends with."""
    for heading, term, target in statements:
        value = evaluate(term, values)
        yield heading, value
        if isinstance(target, str):
            values[target] = value
            continue
        for left in reversed(range(value)):
            yield from follow(target, values)
            yield f"{heading} (count down)", left


def traced_sections(pages, machine):
    sections = []
    for line in [line for page in pages for line in page.split("\n")[1:]]:
        if not line.startswith(" "):
            sections.append((line, []))
        elif text := line.split("|")[machine].strip():
            parts = re.fullmatch(r"(.+?)(?: {2,}(\S+)(?: ([*+]))?)?", text).groups("")
            sections[-1][1].append(Cell(*parts))
    return [(heading, cells) for heading, cells in sections if cells]


def last_written(cells):
    return int([cell.value for cell in cells if cell.value not in ("", "taken")][-1])


def check(calculation, register_count):
    source, names = "\n".join(calculation.lines), calculation.names
    values = dict.fromkeys(names, 0) | dict(zip(names, calculation.given))
    executed = list(follow(calculation.statements, values))

    command = [os.environ["PROGRAM"], "--code", "--trace", "--registers", str(register_count)]
    output = subprocess.run(command, input=source, text=True, capture_output=True, check=True).stdout
    parts = output.strip().split("\n\n")
    listings, (_legend, *pages, figures, answers) = parts[:4], parts[4:]
    rows = [row.split()[-4:] for row in figures.split("\n")[1:] + answers.split("\n")]
    assert [listing.split("\n")[0] for listing in listings] == MACHINES
    assert [row.split()[0] for row in answers.split("\n")] == names
    for machine, listing in enumerate(listings):
        case = source, register_count, MACHINES[machine]
        code, assembly = b"", {}
        for line in listing.split("\n")[1:]:
            instruction, _, heading = line.partition("; ")
            address, encoded, text = re.split(" {2,}", instruction.strip())
            assert int(address) == len(code)
            assembly[len(code)] = text, heading
            code += bytes.fromhex(encoded)
        printed = [int(row[machine].replace(",", "")) for row in rows]
        emulator = Emulator(code, names, calculation.given, register_count)
        replayed = emulator.run(machine, assembly)
        assert replayed == printed, (case, replayed, printed)
        assert printed[-len(names):] == list(values.values()), case

        sections = traced_sections(pages, machine)
        for shown, expected in zip(sections, emulator.sections, strict=True):
            assert shown == expected, (case, shown, expected)
        statements = [section for section in sections if section[0] not in ("start", "finish")]
        assert [(heading, last_written(cells)) for heading, cells in statements] == executed, case


random.seed(1)
for _ in range(300):
    register_count = random.choice([2, 2, 3, 4, 5, 8, 16, random.randint(2, 16)])
    check(Calculation(random.choice([4, 4, 10, 24])), register_count)

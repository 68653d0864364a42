#!/usr/bin/env python3
"""Takes the hex bytes that the built program lists, and executes them on emulators written from the
machines' descriptions. Every figure, answer and line of assembly has to match what it printed."""
import os
import random
import re
import subprocess

MACHINES = ["accumulator", "stack", "memory-memory", "load-store"]
MNEMONICS = {3: "jgt", 4: "jle", 5: "add", 6: "sub", 7: "mul", 8: "div", 9: "rem"}
NAMES = ["a", "b", "c", "d"]


def arithmetic(operation, x, y):
    if operation >= 8:
        quotient = abs(x) // abs(y) * (1 if (x < 0) == (y < 0) else -1)
        exact = quotient if operation == 8 else x - quotient * y
    else:
        exact = {5: x + y, 6: x - y, 7: x * y}[operation]
    return (exact + 2**31) % 2**32 - 2**31


class Emulator:
    def __init__(self, code, given, register_count):
        self.code, self.pc = code, 0
        self.memory = dict(enumerate(given))
        self.registers, self.stack = [0] * register_count, []
        self.steps = self.fetched = self.read = self.written = self.temporaries = 0

    def take(self, size, signed=False):
        self.pc += size
        self.fetched += size
        return int.from_bytes(self.code[self.pc - size:self.pc], "little", signed=signed)

    def address(self):
        address = self.take(2)
        if address >= 0x8000:
            return address, f"%t{address - 0x7fff}"
        return address, NAMES[address] if address < len(NAMES) else f"%n{address - len(NAMES) + 1}"

    def operand(self, mode):
        if mode == 1:
            address, name = self.address()
            self.read += 4
            return self.memory.get(address, 0), name
        value = self.take({2: 1, 3: 4}[mode], signed=True)
        return value, f"#{value}"

    def store(self, place, value):
        self.written += 4
        self.temporaries += place[0] >= 0x8000
        self.memory[place[0]] = value
        return place[1]

    def jump(self, operation, value):
        target = self.take(2)
        if (value > 0) == (operation == 3):
            self.pc = target
        return target

    # Each of these executes the rest of one instruction, and returns it in assembly language.
    def accumulator(self, operation, _, mode):
        held = self.registers[0]
        if operation == 2:
            return f"store {self.store(self.address(), held)}"
        if operation in (3, 4):
            return f"{MNEMONICS[operation]} {self.jump(operation, held)}"
        value, name = self.operand(mode)
        self.registers[0] = value if operation == 1 else arithmetic(operation, held, value)
        return f"{MNEMONICS.get(operation, 'load')} {name}"

    def stack_machine(self, operation, _, mode):
        if operation == 1:
            value, name = self.operand(mode)
            self.stack.append(value)
            assert len(self.stack) <= len(self.registers)
            return f"push {name}"
        top = self.stack.pop()
        if operation == 2:
            return f"pop {self.store(self.address(), top)}"
        if operation in (3, 4):
            return f"{MNEMONICS[operation]} {self.jump(operation, top)}"
        self.stack.append(arithmetic(operation, self.stack.pop(), top))
        return MNEMONICS[operation]

    def memory_memory(self, operation, first, second):
        if operation in (3, 4):
            value, name = self.operand(1)
            return f"{MNEMONICS[operation]} {name}, {self.jump(operation, value)}"
        place = self.address()
        if operation == 1:
            value, name = self.operand(second)
            return f"move {self.store(place, value)}, {name}"
        (x, left), (y, right) = self.operand(first), self.operand(second)
        target = self.store(place, arithmetic(operation, x, y))
        return f"{MNEMONICS[operation]} {target}, {left}, {right}"

    def load_store(self, operation, _, mode):
        registers = self.registers
        r, s = divmod(self.take(1), 16)
        if operation == 1:
            registers[r], name = self.operand(mode) if mode else (registers[s], f"r{s}")
            return f"{'load' if mode else 'move'} r{r}, {name}"
        if operation == 2:
            return f"store {self.store(self.address(), registers[r])}, r{r}"
        if operation in (3, 4):
            return f"{MNEMONICS[operation]} r{r}, {self.jump(operation, registers[r])}"
        assert mode != 1
        u = None if mode else self.take(1) >> 4
        value, name = self.operand(mode) if mode else (registers[u], f"r{u}")
        registers[r] = arithmetic(operation, registers[s], value)
        return f"{MNEMONICS[operation]} r{r}, r{s}, {name}"

    def run(self, machine, assembly):
        handlers = [self.accumulator, self.stack_machine, self.memory_memory, self.load_store]
        while True:
            listed, opcode = assembly[self.pc], self.take(1)
            self.steps += 1
            text = handlers[machine](opcode >> 4, opcode >> 2 & 3, opcode & 3) if opcode else "halt"
            assert text == listed, (text, listed)
            if not opcode:
                break
        traffic = [self.fetched, self.read, self.written]
        answers = [self.memory[address] for address in range(len(NAMES))]
        return [len(self.code), self.steps, *traffic, sum(traffic), self.temporaries, *answers]


def expression(height):
    if height == 0 or random.random() < 0.15:
        return random.choice(NAMES * 3 + ["1", "-128", "128", "70000", "-2147483648"])
    operator = random.choice("++--**/%")
    right = expression(height - 1)
    if operator in "/%":
        right = f"({right} * 2 + 1)"
    return f"({expression(height - 1)} {operator} {right})"


def statement(depth):
    if depth < 2 and random.random() < 0.3:
        count = random.choice(["3", f"{expression(1)} % 5"])
        return f"repeat {count} {{ {statement(depth + 1)}; {statement(depth + 1)} }}"
    return f"{random.choice(NAMES)} = {expression(random.randrange(5))}"


def check(given, statements, register_count):
    source = "\n".join([f"given {name} = {value}" for name, value in zip(NAMES, given)] + statements)
    command = [os.environ["PROGRAM"], "--code", "--registers", str(register_count)]
    output = subprocess.run(command, input=source, text=True, capture_output=True, check=True).stdout
    *listings, figures, answers = output.strip().split("\n\n")
    rows = [row.split()[-4:] for row in figures.split("\n")[1:] + answers.split("\n")]
    assert [listing.split("\n")[0] for listing in listings] == MACHINES
    for machine, listing in enumerate(listings):
        code, assembly = b"", {}
        for line in listing.split("\n")[1:]:
            address, encoded, text = re.split(" {2,}", line.strip())[:3]
            assert int(address) == len(code)
            assembly[len(code)] = text
            code += bytes.fromhex(encoded)
        printed = [int(row[machine].replace(",", "")) for row in rows]
        replayed = Emulator(code, given, register_count).run(machine, assembly)
        assert replayed == printed, (source, register_count, MACHINES[machine], replayed, printed)


random.seed(1)
for _ in range(300):
    check(
        [random.randrange(-2**31, 2**31) for _ in NAMES],
        [statement(0) for _ in range(4)],
        random.choice([2, 2, 3, 4, 5, 8, 16]),
    )

import ./helpers { plan_of }
import ./machines { Machine }

fn listed(machine: Machine) -> List<Text> {
  job = plan_of("given a = 2\nrepeat 2 \{ a = 1000 - a * a \}")
  listing(job, machine.compile(job, 3)).lines().map(line => line.words().list().join(" "))
}

test "a listing has each instruction's address, bytes and source" {
  expect listed(:memory) == [
    "memory-memory",
    "0 12 01 00 02 move %n1, #2 ; line 2: repeat 2",
    "4 75 00 80 00 00 00 00 mul %t1, a, a ; line 2: a = 1000 - a * a",
    "11 6d 00 00 e8 03 00 00 00 80 sub a, #1000, %t1",
    "20 66 01 00 01 00 01 sub %n1, %n1, #1 ; line 2: repeat 2 (count down)",
    "26 30 01 00 04 00 jgt %n1, 4",
    "31 00 halt ; finish",
  ]
}

# 13! is too large for 32 bits, so it wraps, and to the same value on every machine.
given n = 13
product = 1
repeat n {
  product = product * n
  n = n - 1
}

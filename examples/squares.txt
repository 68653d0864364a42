# The sum of the first n squares. A loop is where registers pay for themselves.
given n = 100
i = 0
sum = 0
repeat n {
  i = i + 1
  sum = sum + i * i
}

# A dot product. Items stay in memory, so even the load-store machine reads two on every pass.
given a = [1, 2, 3, 4, 5, 6, 7, 8], b = [4, -5, 6, 0, 2, 9, -1, 3]
sum = 0
repeat 8 as i {
  sum = sum + a[i] * b[i]
}

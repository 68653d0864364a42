# One sum has to wait somewhere while the other is computed.
given a = 1, b = 2, c = 7, d = 3
x = (a + b) * (c - d)

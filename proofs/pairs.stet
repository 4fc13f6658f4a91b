// Why the test of two readings is exact.

part of pairs

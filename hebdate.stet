// Reads and writes Hebrew calendar dates, for a program in C.

# hebdate

A library for C programs that reads and writes Hebrew calendar dates. SPEC.md describes it.

$ forge test --all
forge 1.4.0 (stable)
   Compiling glyph v0.3.1
   Compiling inkwell v2.0.4
   Compiling quire v1.1.0
   Compiling folio v0.9.2
warning: unused import: Margin
running 3 tests
test wraps_lines ... ok
test keeps_widows ... FAILED
test numbers_pages ... ok

---- keeps_widows ----
  expected: 2 lines
     found: 1 line

result: 2 passed, 1 failed in 0.42s

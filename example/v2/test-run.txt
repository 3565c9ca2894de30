$ forge test --all
forge 1.5.0 (stable)
   Compiling glyph v0.4.0
   Compiling inkwell v2.1.0
   Compiling kerning v0.1.0
   Compiling quire v1.1.3
   Compiling folio v1.0.0
running 4 tests
test hyphenates_words ... ok
test wraps_lines      ... ok
test numbers_pages    ... ok
test keeps_widows     ... FAILED

---- keeps_widows ----
  expected: 2 lines
   at page: 7
     found: 1 line

result: 3 passed, 1 failed in 0.38s

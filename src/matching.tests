import ./samples { lines }

fn match_of(before: Str, first: Int, last: Int, after: Str) -> Int? {
  (older, newer) = (lines(before), lines(after))
  Matcher(older, newer).find(Comparison(older, newer), Target { first, last })
}

fn are_matched(before: Str, after: Str) -> Bool { match_of(before, 0, 0, after) == 0 }

test are_matched {
  "forge 1.4.0 (stable)", "  forge v2-1( stable )" => true
  "Mon 1 March", "SATURDAY 10:00 sep"              => true
  "on May", "on 5"                                 => true
  "共 ٣ 个", "共12个"                              => true
  "on May", "on Mayday"                            => false
  "sent 640", "sent 1,024"                         => false
  "item 1", "item #"                               => false
  "a b", "ab"                                      => false
  "a 1", "1 a"                                     => false
  "ok 1", "OK 1"                                   => false
}

test "the only match in each capture is taken anywhere" {
  expect match_of("a/took 1s/b/c", 1, 1, "a/b/c/d/took 2s") == 4
  expect match_of("(/id 1/)/(/x/)", 0, 2, "(/x/)/(/id 2/)") == 3
}

test "a block's neighbors choose among its matches" {
  before = "a/real 1/user 2/b/real 3/user 4/c"
  expect match_of(before, 4, 5, "z/real 9/user 9/a/real 5/user 6/b/real 7/user 8/c") == 7
  expect match_of(before, 1, 2, "b/real 7/user 8/c") is none
}

test "a block that was doubled, or merged with its twin, has no clear match" {
  (once, twice) = ("x/start 1/in Mar/y", "x/start 2/in Sep/start 3/in Sep/y")
  expect match_of(once, 1, 2, twice) is none
  expect match_of(twice, 1, 2, once) is none
}

// Ties the forms that a Matcher stores to the rule for matching.
part of matching

spec fn is_form_of(line: Str, form: [Text]) -> Bool {
  all = tokens.split(line)
  form.size == all.size and every at, token in all {
    form[at] == if values.is_value_word(token.text) { values.any_value } else { token.text }
  }
}

// A line matches one of the others exactly when their forms have the same number.
spec fn decide_matches(lines: [Text], forms: [Int], others: [Text], other_forms: [Int]) -> Bool {
  forms.size == lines.size and other_forms.size == others.size and every at, line in lines {
    every in_others, other in others {
      (forms[at] == other_forms[in_others]) == is_match(line, other)
    }
  }
}

proof fn forms_give_matches(
  lines: [Text],
  forms: [Int],
  block: Target,
  others: [Text],
  other_forms: [Int],
) {
  require decide_matches(lines, forms, others, other_forms)
  require 0 <= block.first <= block.last < lines.size
  claim matches_in(lines, block, others) == range_list(0, other_forms.size + 1)
    .filter(start => forms[block.first..block.last + 1].is_prefix_of(other_forms[start..]))

  prove every start in 0..others.size + 1 {
    forms[block.first..block.last + 1].is_prefix_of(other_forms[start..])
      == matches_at(lines, block, others, start)
  }
}

spec fn only_line(forms: [Int], form: Int) -> Int? {
  line = try forms.find_where(other => other == form)
  if every at, other in forms { at == line or other != form } { line } else { none }
}

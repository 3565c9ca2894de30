// Ties the forms that a Matcher stores to the rule for matching.
part of matching

spec fn are_forms_of(lines: [Text], forms: [List<Text>]) -> Bool {
  forms.size == lines.size and every at, line in lines { is_form_of(line, forms[at]) }
}

spec fn is_form_of(line: Str, form: [Text]) -> Bool {
  all = tokens.split(line)
  form.size == all.size and every at, token in all {
    form[at] == if wording.is_value_word(token.text) { any_value } else { token.text }
  }
}

spec fn is_at(forms: [List<Text>], block: [List<Text>], start: Int) -> Bool {
  0 <= start <= forms.size - block.size and every at, form in block { forms[start + at] == form }
}

proof fn forms_decide_match(
  lines: [Text],
  forms: [List<Text>],
  block: Target,
  others: [Text],
  other_forms: [List<Text>],
  start: Int,
) {
  require are_forms_of(lines, forms), are_forms_of(others, other_forms)
  require 0 <= block.first <= block.last < lines.size
  claim is_at(other_forms, forms[block.first..block.last + 1], start)
    == matches_at(lines, block, others, start)
}

spec fn places_of(forms: [List<Text>], block: [List<Text>]) -> List<Int> {
  range_list(0, forms.size + 1).filter(start => is_at(forms, block, start))
}

proof fn forms_decide_matches(
  lines: [Text],
  forms: [List<Text>],
  block: Target,
  others: [Text],
  other_forms: [List<Text>],
) {
  require are_forms_of(lines, forms), are_forms_of(others, other_forms)
  require 0 <= block.first <= block.last < lines.size
  claim places_of(other_forms, forms[block.first..block.last + 1])
    == matches_in(lines, block, others)

  prove every start: Int {
    is_at(other_forms, forms[block.first..block.last + 1], start)
      == matches_at(lines, block, others, start)
  } by {
    forms_decide_match(lines, forms, block, others, other_forms, start)
  }
}

spec fn only_line(forms: [List<Text>], form: [Text]) -> Int? {
  line = try forms.find_where(other => other == form)
  if every at, other in forms { at == line or other != form } { line } else { none }
}

proof fn forms_decide_only_match(
  before: [Text],
  old_forms: [List<Text>],
  after: [Text],
  new_forms: [List<Text>],
  now: Int,
) {
  require are_forms_of(before, old_forms), are_forms_of(after, new_forms), 0 <= now < after.size
  claim only_match(before, after, now)
    == if only_line(new_forms, new_forms[now]) is none {
      none
    } else {
      only_line(old_forms, new_forms[now])
    }

  prove every at, line in before {
    is_match(line, after[now]) == (old_forms[at] == new_forms[now])
  }

  prove every at, line in after {
    is_match(line, after[now]) == (new_forms[at] == new_forms[now])
  }
}

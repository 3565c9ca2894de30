// Lemmas for the claim that each callout gets one marker.
part of markers

proof fn each_once_in_order(markers: [Marker], count: Size) {
  require owners(markers).is_sorted()
  require every owner: Int { owners(markers).count_of(owner) == Int(0 <= owner < count) }
  claim are_in_order(markers, count)

  prove every owner: Int {
    range_list(0, count).count_of(owner) == Int(0 <= owner < count)
  } by {
    range_has_each_once(count, owner)
  }

  permutation_sorted(owners(markers), range_list(0, count), (a, b) => a < b)
}

proof fn range_has_each_once(count: Size, item: Int) {
  claim range_list(0, count).count_of(item) == Int(0 <= item < count)
}

proof fn counts_in_any_order(by_row: Map<Int, List<Marker>>, rows: [Int], owner: Int) {
  require is_permutation(rows, by_row.keys())
  claim rows.sum(each => owners(by_row.get(each) else []).count_of(owner))
    == by_row.values().sum(waiting => owners(waiting).count_of(owner))
}

// Going through the book's unconfirmed callouts.
part of app

// While this is open it takes every key, so only confirming can change what it lists.
pub data Review { changes: Frozen<List<Change>>, chosen: Size }

pub fn App.open_review(edit self, chosen: Int = 0) {
  @review = Review { changes: Frozen.of(changes.unconfirmed(@book)), chosen: 0 }
  @choose_change(chosen)
}

pub fn App.close_review(edit self) { @review = none }

// The choice stops at each end of the list.
pub fn App.choose_change(edit self, index: Int) {
  edit review = @review else return
  review.chosen = max(min(index, review.changes.value.size - 1), 0)
}

pub fn App.go_to_change(edit self, change: Change) {
  (@review, @placing) = (none, none)
  @select(change.figure)
  @open_figure()
  @cursor = Cursor.on_callout(@figure(), change.callout)
}

pub fn App.confirm(edit self, accepted: [Change]) {
  chosen = @review?.chosen else return
  @change(
    book => for each in accepted {
      book.entries[each.figure].figure.edit_value(figure => figure.confirm(each.callout))
    }
  )

  @open_review(chosen)
}

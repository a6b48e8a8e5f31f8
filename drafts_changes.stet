// Lists how a draft differs from its parent, for `Document.changes`.
part of drafts

fn Document.unsorted_changes(self, draft: Level) -> List<Change> {
  proved require @levels.has(draft) and draft.owner != saved
  claim @are_the_differences(result, draft.owner)

  ids = @entries.changed_by(draft.owner).keys()
  var changes = List<Change>()
  for done, id in ids {
    invariant every change in changes { @is_a_difference(change, draft.owner) }
    invariant every each in ids[..done] {
      if @differs(draft.owner, each) { @is_among(changes, draft.owner, each) }
    }

    invariant changes.size == ids[..done].count(each => @differs(draft.owner, each))

    if @change_to(draft, id) is some(change) { changes.push(change) }
  }

  prove every id: EntryId {
    if @differs(draft.owner, id) and not @is_another_drafts(draft.owner, id) {
      @entries.has_changed(draft.owner, id)
    }
  }

  changes
}

// Returns none if the draft has left the entry as its parent has it.
fn Document.change_to(self, draft: Level, id: EntryId) -> Change? {
  proved require @levels.has(draft) and draft.owner != saved
  claim (result is not none) == @differs(draft.owner, id)
  claim if result is some(change) { @describes(change, draft.owner, id) }

  parent = @levels.parent(draft)
  was = @entries.get(parent, id)
  now = @entries.get(draft, id)
  edited = was?.contents is :stream(old_tree)
    and now?.contents is :stream(new_tree)
    and not @blocks.are_equal(old_tree, new_tree)
  if not edited and was?.parent == now?.parent and was?.name == now?.name { return none }
  root = @levels.root(draft)
  Change {
    kind: kind_of(try (now?.contents else was?.contents)),
    before: @entries.path(parent, id, root),
    after: @entries.path(draft, id, root),
    edited,
  }
}

fn sort(edit changes: [Change]) {
  claim is_permutation(changes, old changes) and are_in_order(changes)

  changes.sort_with(comes_before)
}

fn comes_before(first: Change, second: Change) -> Bool {
  (first.path(), first.after is not none) < (second.path(), second.after is not none)
}

// Where a change is listed.
fn Change.path(self) -> [Text] {
  @after else @before else panic("one of the levels has the entry")
}

// Lemmas that go by induction on a draft's depth.
part of levels

proof fn found_by_way_of_parents(levels: Levels, found: [Level], draft: Owner, owner: Owner) {
  require lists(found, draft)
  require every each: Owner {
    if levels.is_open(each) and each != saved and lists(found, levels.parent_of(each)) {
      lists(found, each)
    }
  }

  decreases levels.depth_of(owner)
  claim if levels.is_within(owner, draft) { lists(found, owner) }

  if levels.is_open(owner) and owner != saved {
    found_by_way_of_parents(levels, found, draft, levels.parent_of(owner))
  }
}

proof fn is_within_an_inner_draft(levels: Levels, owner: Owner, draft: Owner) {
  decreases levels.depth_of(owner)
  claim if owner != draft and levels.is_within(owner, draft) { levels.has_drafts_in(draft) }

  if levels.is_open(owner) and owner != saved {
    is_within_an_inner_draft(levels, levels.parent_of(owner), draft)
  }
}

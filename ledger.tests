type Holder = Int where 0 <= it < 3
type Step = allocate(Holder) | release(u8) | release_all(Holder) | transfer_all(Holder, Holder)

test "it agrees with a plain list of each sector's owner" (steps: List<Step>) {
  var ledger = Ledger.new(), model = List<Owner?>()
  expect ledger.add_owner() == 1 and ledger.add_owner() == 2
  for step in steps {
    match step {
      :allocate(owner) => {
        if model.all(each => each is not none) { model.push(none) }
        lowest = try model.find_where(each => each is none)
        expect ledger.allocate(u32(owner)) == lowest
        model[lowest] = u32(owner)
      }
      :release(pick) => if not model.is_empty() {
        sector = Int(pick) % model.size
        if model[sector].take() is not none { ledger.release(u32(sector)) }
      }
      :release_all(owner) => {
        ledger.release_all(u32(owner))
        for edit each in model {
          if each == u32(owner) { each = none }
        }
      }
      :transfer_all(owner, heir) => if owner != heir {
        ledger.transfer_all(u32(owner), u32(heir))
        for edit each in model {
          if each == u32(owner) { each = u32(heir) }
        }
      }
    }

    expect List.filled_by(ledger.sector_count(), sector => ledger.owner(u32(sector))) == model
    expect ledger.count_free() == model.count(each => each is none)
    for owner in 0..3 {
      expect ledger.count_owned(u32(owner)) == model.count(each => each == u32(owner))
    }
  }
}

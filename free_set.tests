type Step = add(u8) | add_far(u16) | take_lowest

test "it hands out the lowest of the sectors that were added" (steps: List<Step>) {
  var free = FreeSet.new(), model = List<u32>()
  for step in steps {
    match step {
      :add(sector) => {
        free.add(sector)
        model.push_unique(sector)
      }
      :add_far(sector) => {
        free.add(sector)
        model.push_unique(sector)
      }
      :take_lowest => {
        lowest = model.min()
        expect free.take_lowest() == lowest
        model.retain(sector => sector != lowest)
      }
    }
  }

  for sector in model.sorted() { expect free.take_lowest() == sector }
  expect free.take_lowest() is none
}

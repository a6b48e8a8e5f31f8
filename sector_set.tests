type Step = add(u8) | remove(u8) | add_far(u32) | pop

test "it holds the sectors that a plain Set would" (steps: List<Step>) {
  var sectors = SectorSet.new(), model = Set<Sector>()
  for step in steps {
    match step {
      :add(sector) => {
        sectors.add(sector)
        model.add(sector)
      }
      :add_far(sector) => {
        sectors.add(sector)
        model.add(sector)
      }
      :remove(sector) => {
        sectors.remove(sector)
        model.swap_remove(sector)
      }
      :pop => if sectors.pop() is some(sector) {
        expect model.swap_remove(sector)
      } else {
        expect model.is_empty()
      }
    }
  }

  while sectors.pop() is some(sector) { expect model.swap_remove(sector) }
  expect model.is_empty()
}

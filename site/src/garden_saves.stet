// How a garden is saved, and how one from an older build is read.
part of garden

pub Garden is Json {
  is_saved = true
  version = 2

  fn upgrade(take was: GardenV1) -> Garden {
    claim result.bench == was.bench and result.shelf == was.shelf and result.album == was.album
    claim result.day == was.day and is_fresh(result.orders, was.day)

    GardenV1 { bench, shelf, album, day, next_id } = take was
    Garden { bench, shelf, album, orders: OrderBook(day), day, next_id }
  }
}

// A garden as it was saved before there were orders.
type GardenV1 { bench: Specimen, shelf: List<Specimen>, album: Album, day: Int, next_id: Size }
  claim @shelf.size <= shelf_size
  claim @bench.id < @next_id
  claim every other in @shelf { other.id < @next_id and other.id != @bench.id }
  // allow(slow-guard): The shelf holds at most 16 plants.
  claim every later in 0..@shelf.size {
    every earlier in 0..later { @shelf[earlier].id != @shelf[later].id }
  }

pub GardenV1 is Json

// What another tab can do meanwhile, for the tests that pair its moves with a press in this one.
import test_tabs { BrowserTab }
import ./garden { Garden, started_over }
import ./plant { Plant }
import ./samples { calm, waited_until }
import ./specimen { Specimen }
import ./visits { save_elsewhere, saved_garden }

// Plants, buds and orders go by the names and numbers that the page gives them.
pub type Move =
  | save_sugar
  | grow_a_leaf
  | wait_until(day: Int)
  | cut(bud: Int)
  | pinch
  | fetch(name: Text)
  | adopt(Plant)
  | adopt_a_twin
  | give_away(name: Text)
  | send(name: Text, order: Int)
  | start_over

// Makes the moves as another tab would, and returns the garden that it saved.
pub fn play_elsewhere(tab: BrowserTab, moves: [Move], is_heard: Bool = true) -> Garden {
  garden = after(moves, saved_garden(tab))
  save_elsewhere(tab, garden, is_heard: is_heard)
  garden
}

pub fn after(moves: [Move], take garden: Garden) -> Garden {
  for move in moves { play(move, edit garden) }
  garden
}

fn play(move: Move, edit garden: Garden) {
  match move {
    :save_sugar => expect garden.pass_day(calm()) is none
    :grow_a_leaf => while garden.pass_day(calm()) is none { expect garden.bench.plant.can_grow() }
    :wait_until(day) => garden = waited_until(day, garden)
    :cut(bud) => expect garden.cut_above(bud - 1) is not none
    :pinch => garden.pinch(copy garden.bench)
    :fetch(name) => garden.bring_to_bench(on_shelf(garden, name).id)
    :adopt(plant) => garden.adopt(plant)
    :adopt_a_twin => garden.adopt(copy garden.bench.plant)
    :give_away(name) => garden.give_away(on_shelf(garden, name))
    :send(name, number) => {
      order = copy garden.orders.open.first_where(it => it.number == number)
        else panic("order {number} isn't open")
      garden.send(on_shelf(garden, name), order)
    }
    :start_over => garden = started_over(garden)
  }
}

fn on_shelf(garden: Garden, name: Str) -> Specimen {
  garden.shelf.first_where(it => it.name() == name) else panic("{name} isn't on the shelf")
}

// Closures as data: each call that a closure can make, and each place where it can make it.

import reorder { Mover }
import ./helpers { move_column }

// How many columns the moves below have to be given.
pub const column_count = 5

// A move names the first few columns. `arrays` says how many.
pub table Move | arrays: Int {
  one          | 1
  two          | 2
  three        | 3
  four         | 4
  table        | 1
  list         | 5
  empty_list   | 0
}

fn Move.make(self, edit columns: [List<Int>], edit arrays: Mover, rest: fn(edit Mover)) {
  match self {
    :one => arrays.move(edit columns[0], rest)
    :two => arrays.move_two(edit columns[0], edit columns[1], rest)
    :three => arrays.move_three(edit columns[0], edit columns[1], edit columns[2], rest)
    :four => {
      arrays.move_four(edit columns[0], edit columns[1], edit columns[2], edit columns[3], rest)
    }
    :table => arrays.move_table(edit columns[0], move_column, rest)
    :list | :empty_list => arrays.move_each(edit columns[..@arrays], move_column, rest)
  }
}

pub type Place = closure | rest_of(Move) | table_part | entry_part

pub fn places() -> List<Place> {
  [Place.closure, :table_part, :entry_part] + Move.all.map(Place.rest_of)
}

// Makes the moves side by side, at this place.
pub fn Place.make(self, moves: [Move], edit columns: List<List<Int>>, edit arrays: Mover) {
  match self {
    :closure => make_all(moves, edit columns, edit arrays)
    :rest_of(outer) => {
      var others = copy columns
      outer.make(edit others, edit arrays, (edit rest) => make_all(moves, edit columns, edit rest))
    }
    :table_part => {
      arrays.move_table(edit columns, (edit all, edit part) => make_all(moves, edit all, edit part))
    }
    :entry_part => {
      var list = [columns]
      arrays.move_each(edit list, (edit all, edit part) => make_all(moves, edit all, edit part))
      columns = copy list[0]
    }
  }
}

fn make_all(moves: [Move], edit columns: [List<Int>], edit arrays: Mover) {
  for move in moves {
    move.make(edit columns, edit arrays, (edit _) => {})
  }
}

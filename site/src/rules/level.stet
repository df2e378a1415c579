// The open sea, where anything goes, and the puzzles, which allow just a few tiles of land or
// extra beaches.
import json { Json }
import ./chart { Chart }
import ./goal { Goal }
import ./gyre { Gyre }
import ./maps

// The most land and the most extra beaches that a puzzle lets the player add.
pub data Puzzle { tile_limit: Int, beach_limit: Int }

fn of_tiles(count: Int) -> Puzzle { Puzzle { tile_limit: count, beach_limit: 0 } }

fn of_beaches(count: Int) -> Puzzle { Puzzle { tile_limit: 0, beach_limit: count } }

pub table Level     | title: Str              | gyre: Gyre | goal: Goal    | puzzle: Puzzle? {
  open_sea          | "The Open Sea"          | :single    | :a_pal_each   | none
  anybody_there     | "Anybody There?"        | :single    | :a_pal_each   | of_tiles(7)
  no_reply          | "No Reply"              | :single    | :a_pal_each   | of_tiles(2)
  edge_of_the_world | "The Edge of the World" | :single    | :a_pal_each   | of_tiles(2)
  chain_letter      | "Chain Letter"          | :single    | :chain_letter | of_tiles(3)
  threes_company    | "Three's Company"       | :single    | :all_pals     | of_tiles(3)
  two_eyes          | "Two Eyes"              | :twin      | :a_pal_each   | of_tiles(3)
  grand_tour        | "The Grand Tour"        | :twin      | :chain_letter | of_tiles(3)
  return_of_post    | "Return of Post"        | :single    | :both_ways    | of_beaches(2)
}

// No puzzle allows both, which the reading of its saved beaches relies on.
claim every level: Level {
  if level.puzzle is some(puzzle) { puzzle.tile_limit == 0 or puzzle.beach_limit == 0 }
}

pub Level is Json

// The levels number their villages from different places, so that the player meets new ones.
pub fn Level.first_chart(self) -> Chart {
  match self {
    :open_sea => maps.read(maps.open_sea)
    :anybody_there => maps.read(maps.anybody_there)
    :no_reply => maps.read(maps.no_reply, first_number: 9)
    :edge_of_the_world => maps.read(maps.edge_of_the_world, first_number: 5)
    :chain_letter => maps.read(maps.chain_letter, first_number: 11)
    :threes_company => maps.read(maps.threes_company, first_number: 16)
    :two_eyes => maps.read(maps.two_eyes, first_number: 7)
    :grand_tour => maps.read(maps.grand_tour, first_number: 19)
    :return_of_post => maps.read(maps.return_of_post, first_number: 12)
  }
}

// The open sea, where anything goes, and the puzzles, which allow just a few tiles of land or
// extra beaches.
import json { Json }
import ./chart { Chart }
import ./goal { Goal }
import ./gyre { Gyre }
import ./maps

pub table Level     | title: Str              | gyre: Gyre | goal: Goal    | allowance: Int? | beaches: Int? {
  open_sea          | "The Open Sea"          | :single    | :a_pal_each   | none            | none
  anybody_there     | "Anybody There?"        | :single    | :a_pal_each   | 7               | 0
  no_reply          | "No Reply"              | :single    | :a_pal_each   | 2               | 0
  edge_of_the_world | "The Edge of the World" | :single    | :a_pal_each   | 2               | 0
  chain_letter      | "Chain Letter"          | :single    | :chain_letter | 3               | 0
  threes_company    | "Three's Company"       | :single    | :all_pals     | 3               | 0
  two_eyes          | "Two Eyes"              | :twin      | :a_pal_each   | 3               | 0
  grand_tour        | "The Grand Tour"        | :twin      | :chain_letter | 3               | 0
  return_of_post    | "Return of Post"        | :single    | :both_ways    | 0               | 2
}

pub Level is Json

// The levels number their villages from different places, so that the player meets new ones.
pub fn Level.first_chart(self) -> Chart {
  match self {
    :open_sea => maps.read(maps.open_sea)
    :anybody_there => maps.read(maps.anybody_there)
    :no_reply => maps.read(maps.no_reply, first_number: 9)
    :edge_of_the_world => maps.read(maps.edge_of_the_world, first_number: 5)
    :chain_letter => maps.read(maps.chain_letter, first_number: 11)
    :threes_company => maps.read(maps.threes_company, first_number: 16)
    :two_eyes => maps.read(maps.two_eyes, first_number: 7)
    :grand_tour => maps.read(maps.grand_tour, first_number: 19)
    :return_of_post => maps.read(maps.return_of_post, first_number: 12)
  }
}

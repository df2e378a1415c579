// The seas that the player starts from. `#` is land, and an arrow is a village, pointing to its
// beach.
import ./chart { Chart }
import ./grid { Direction, all_tiles }
import ./land { Land }
import ./people { People }

table facing_of(mark: u8) -> Direction? {
  '^'  => :north
  '>'  => :east
  'v'  => :south
  '<'  => :west
  else => none
}

// The villages are numbered in reading order.
pub fn read(map: Str, first_number: Size = 0) -> Chart {
  lines = map.lines()
  var chart = Chart(Land.from_tiles(all_tiles.filter(tile => lines[tile.y][tile.x] != '.')))
  for tile in all_tiles {
    facing = facing_of(lines[tile.y][tile.x]) else continue
    chart.add_village(People { number: first_number + chart.villages.size }, tile, facing)
  }

  chart
}

pub const open_sea = """
  ........................
  ........................
  ........................
  ........................
  ................##......
  ....##.........#>##.....
  ...#>##.........##......
  ...###..................
  ....#...................
  ..........##............
  ..........#^#...........
  ...................##...
  ..................#>##..
  ...................##...
  ........................
  ........................
  """

pub const anybody_there = """
  ........................
  ........................
  ........................
  ........................
  ........................
  ........................
  .....##.................
  ....#^#.................
  ....###.................
  .....#..................
  ........................
  ........................
  ........................
  ........................
  ........................
  ........................
  """

pub const no_reply = """
  ........................
  ........................
  ........................
  ........................
  ........................
  ........................
  ........................
  ..................###...
  ..................#^##..
  ...................#....
  ...##...................
  ...#v#..................
  ........................
  ........................
  ........................
  ........................
  """

pub const edge_of_the_world = """
  ........................
  ........................
  ....##.............##...
  ...#<#............#v#...
  ...##.............##....
  ........................
  ........................
  ........................
  ........................
  ........................
  ........................
  ........................
  ........................
  ........................
  ........................
  ........................
  """

pub const chain_letter = """
  ........................
  ........................
  ........................
  .......#.......##.......
  ......#<#.....#<#.......
  ......###......#........
  ........................
  ........................
  ........................
  ........................
  ........##..............
  ........^##.............
  ........##..............
  ........................
  ........................
  ........................
  """

pub const two_eyes = """
  ........................
  ........................
  ........................
  ........................
  .....##.................
  ....#<#.................
  ....##..................
  ........................
  ........................
  ........................
  ...................##...
  ..................#v#...
  ...................#....
  ........................
  ........................
  ........................
  """

pub const threes_company = """
  ........................
  ........................
  ........##..............
  .......#^##.............
  ........##..............
  ........................
  ........................
  ........................
  .....##.................
  ....#>#.........##......
  ....##..........<##.....
  ................##......
  ........................
  ........................
  ........................
  ........................
  """

pub const grand_tour = """
  ........................
  ........................
  ........##.....#........
  .......#<#....#v#.......
  .......##.....###.......
  ........................
  ........................
  ........................
  ...###..................
  ...#v##.................
  ....#...................
  ................##......
  ................<##.....
  ................##......
  ........................
  ........................
  """

pub const return_of_post = """
  ........................
  ........................
  .................##.....
  ................#v#.....
  .................#......
  ....##..................
  ...#<#..................
  ....#...................
  ........................
  ..................##....
  ..................#^#...
  ......#............##...
  .....#>##...............
  ......##................
  ........................
  ........................
  """

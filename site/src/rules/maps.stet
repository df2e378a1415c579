// The seas that the player starts from. `#` is land, and an arrow is a village, pointing to its
// beach.
import ./chart { Chart, Village }
import ./grid { Direction, all_tiles }
import ./land { Land }
import ./people { People }

table facing_of(mark: u8) -> Direction? {
  '^'  => :north
  '>'  => :east
  'v'  => :south
  '<'  => :west
  else => none
}

// The villages are numbered in reading order.
pub fn read(map: Str, first_number: Size = 0) -> Chart {
  lines = map.lines()
  var chart = Chart { land: Land() }
  for tile in all_tiles {
    mark = lines[tile.y][tile.x]
    if mark != '.' { chart.land.raise(tile) }
    facing = facing_of(mark) else continue
    people = People { number: first_number + chart.villages.size }
    chart.villages.push(Village { people, home: tile, facing })
  }

  chart
}

pub const open_sea = """
  ........................
  ........................
  ........................
  ........................
  ................##......
  ....##.........#>##.....
  ...#>##.........##......
  ...###..................
  ....#...................
  ..........##............
  ..........#^#...........
  ...................##...
  ..................#>##..
  ...................##...
  ........................
  ........................
  """

pub const anybody_there = """
  ........................
  ........................
  ........................
  ........................
  ........................
  ........................
  .....##.................
  ....#^#.................
  ....###.................
  .....#..................
  ........................
  ........................
  ........................
  ........................
  ........................
  ........................
  """

pub const no_reply = """
  ........................
  ........................
  ........................
  ........................
  ........................
  ........................
  ........................
  ..................###...
  ..................#^##..
  ...................#....
  ...##...................
  ...#v#..................
  ........................
  ........................
  ........................
  ........................
  """

pub const edge_of_the_world = """
  ........................
  ........................
  ....##.............##...
  ...#<#............#v#...
  ...##.............##....
  ........................
  ........................
  ........................
  ........................
  ........................
  ........................
  ........................
  ........................
  ........................
  ........................
  ........................
  """

pub const chain_letter = """
  ........................
  ........................
  ........................
  .......#.......##.......
  ......#<#.....#<#.......
  ......###......#........
  ........................
  ........................
  ........................
  ........................
  ........##..............
  ........^##.............
  ........##..............
  ........................
  ........................
  ........................
  """

pub const two_eyes = """
  ........................
  ........................
  ........................
  ........................
  .....##.................
  ....#<#.................
  ....##..................
  ........................
  ........................
  ........................
  ...................##...
  ..................#v#...
  ...................#....
  ........................
  ........................
  ........................
  """

pub const threes_company = """
  ........................
  ........................
  ........##..............
  .......#^##.............
  ........##..............
  ........................
  ........................
  ........................
  .....##.................
  ....#>#.........##......
  ....##..........<##.....
  ................##......
  ........................
  ........................
  ........................
  ........................
  """

pub const grand_tour = """
  ........................
  ........................
  ........##.....#........
  .......#<#....#v#.......
  .......##.....###.......
  ........................
  ........................
  ........................
  ...###..................
  ...#v##.................
  ....#...................
  ................##......
  ................<##.....
  ................##......
  ........................
  ........................
  """

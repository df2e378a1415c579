// The game that's being played.
import ./rules/maps
import ./rules/ocean { Ocean }
import ./rules/waters { Waters }

pub var ocean = Ocean(Waters(:single, maps.read(maps.open_sea)))

pub live waters = @ocean.waters

fn sketched(sketch: Str) -> Leaf { Leaf { founders: cells.from_sketch(sketch), seed: 0 } }

expect sketched("################").pattern() == :green
expect sketched("................").pattern() == :ghost
expect sketched("########........").pattern() == :half_moon
expect sketched("........########").pattern() == :half_moon
expect sketched("#########.......").pattern() == :sectoral
expect sketched("####........####").pattern() == :sectoral
expect sketched("##....##########").pattern() == :splash
expect sketched("##.....#########").pattern() == :sectoral
expect sketched("..####..........").pattern() == :snowdrift
expect sketched("..#####.........").pattern() == :sectoral
expect sketched("##..###.........").pattern() == :sectoral
expect sketched("##..###.......##").pattern() == :marbled

expect sketched("................").sugar_made() == 0
expect sketched("#####...........").sugar_made() == 20

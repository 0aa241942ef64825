// The rubber stamps. Their pictures are written as a stencil's rows are.
pub table Stamp | label: Str {
  cat           | "Cat"
  heart         | "Heart"
  duck          | "Duck"
  ghost         | "Ghost"
  rocket        | "Rocket"
  mug           | "Mug"
}

pub fn Stamp.rows(self) -> List<Text> {
  picture = match self {
    :cat => cat
    :heart => heart
    :duck => duck
    :ghost => ghost
    :rocket => rocket
    :mug => mug
  }

  picture.lines().map(line => Text(line))
}

expect Stamp.all.all(stamp => Set.of(stamp.rows().map(row => row.size)).size == 1)

const cat = """
  .#.......#......
  .##.....##......
  .#########......
  .#########......
  .##o###o##......
  .#########....#.
  .####o####.....#
  ..#######......#
  ...######......#
  ...#######....##
  ..#########..##.
  ..##########.#..
  ..##.##.######..
  ..##.##.#####...
  """

const heart = """
  ..####...####..
  .######.######.
  ##oo###########
  #oo############
  #o#############
  ###############
  .#############.
  ..###########..
  ...#########...
  ....#######....
  .....#####.....
  ......###......
  .......#.......
  """

const duck = """
  ....####........
  ...######.......
  ...#.####.......
  ooo######.......
  .oo######......#
  ....####......##
  ...#############
  ..##############
  ..####o####o####
  ..#####oooo####.
  ..#############.
  ...###########..
  .....#######....
  """

const ghost = """
  ....#####....
  ..#########..
  .###########.
  .##..###..##.
  ###.o###.o###
  ###.o###.o###
  #############
  ######o######
  #####ooo#####
  ######o######
  #############
  #############
  ##.###.###.##
  #...#...#...#
  """

const rocket = """
  ......o......
  .....ooo.....
  ....ooooo....
  ....#####....
  ...###.###...
  ...##...##...
  ...###.###...
  ...#######...
  ..o#######o..
  .oo#######oo.
  ooo#######ooo
  oo..#####..oo
  o....ooo....o
  ......o......
  """

const mug = """
  ...o...o......
  ..o...o.......
  ...o...o......
  ..o...o.......
  ..............
  ##########....
  #############.
  ##########..##
  oooooooooo...#
  oooooooooo...#
  ##########..##
  #############.
  ##########....
  .########.....
  """

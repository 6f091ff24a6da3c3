treble_clef             alto_clef               bass_clef
............##.......   ####..#....#######...   .....########.........
..........######.....   ####..#..#####..####.   ..##.......####....##.
.........###..##.....   ####..#...####...####   .#..........####...###
.........##....#.....   ####..#..........####   .######......####.....
.........#.....#.....   ####..#..........####   ----------------------
.........#....##.....   ####..#..##......###.   .######......####.....
.........#...###.....   ####..#.##.##..####..   ..####......#####..##.
.........#.####......   ####..###............   ............####...###
.........#####.......   ---------------------   ...........####.......
.......#####.........   ####..###............   ..........####........
.....######..........   ####..#.##.#######...   .........####.........
...#####...#.........   ####..#..##......###.   .......####...........
..####.....#.........   ####..#..........####   ......##..............
.###.......##........   ####..#..........####   ...##.................
###......#########...   ####..#...###....####   #.....................
###....######.######.   ####..#..#####..####.
##....###....#....###   ####..#....##..###...
---------------------
.##...##.....#....###
..##...#.....#....##.
...##....#....#...##.
.....###......#.##...
..............##.....
...............#.....
.......##......#.....
.....######....#.....
.....#######...#.....
......#####...#......
.........####........

double_flat     flat      natural   sharp      double_sharp
#......#.....   #......   #....     ..#..#..   ###..###
#......#.....   #......   #....     ..#..#..   ..####..
#......#.....   #......   #...#     ..#..#.#   --------
#......#.....   #......   #####     ########   ..####..
#......#.....   #......   #...#     ###..#..   ###..###
#########.###   #######   -----     ..#..#..
#...####...##   #...###   #...#     --------
-------------   -------   #...#     ..#..###
#...##.#..##.   #...##.   #####     ########
#.##...#.##..   #.##...   ....#     ###..#..
#......#.....   #......   ....#     ..#..#..
                          ....#     ..#..#..

whole_head      half_head    black_head   dot   flag_up    flag_down
..###..####..   ...######.   ...######.   ###   --------   .......##
####.....####   .###.....#   .#########   ---   #.......   ........#
-------------   ----------   ----------   .#.   #.......   ........#
####......###   ##.....##.   #########.         ##......   .......##
..####...###.   .######...   .######...         ####....   ......###
                                                #####...   ....####.
                                                ...###..   .######..
                                                ....###.   #####....
                                                ......##   ###......
                                                ......##   ##.......
                                                .......#   #........
                                                .......#   ---------
                                                ......#.
                                                ......#.

quarter_rest   eighth_rest   sixteenth_rest   thirty_second_rest   sixty_fourth_rest
..#.....       ####...#.     ...####...#      .....####...#        ........###...##
....#...       ####.###.     ...#######.      .....####.#.#        .......########.
.....#..       ......#..     ........##.      ...........#.        .............#..
....###.       ---------     -----------      ..........#..        .............#..
..###...       .....#...     ........#..      ...####...#..        .....####...#...
.####...       ....#....     ####...#...      ...#######...        .....####.#.#...
--------       ....#....     ####.###...      ........##...        ...........#....
...###..       ...#.....     ......#....      -------------        ----------------
.....##.                     .....#.....      ........#....        ..........#.....
########                     ....##.....      ####...#.....        ...####...#.....
###.....                     ....#......      ####.###.....        ...#######......
.##.....                     ...#.......      ......#......        .........#......
...#....                                      .....#.......        ........#.......
                                              .....#.......        ####...#........
                                              ....#........        ####.###........
                                              ...##........        ......#.........
                                                                   .....##.........
                                                                   .....#..........
                                                                   ....#...........
                                                                   ....#...........

...#....#...
.#.#.##.#.#G
S~~~~#..#.#.
.#~~~#.~~.#.
.#.#.#.~~##.
...#...#....

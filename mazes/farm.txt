...#....#...
.#.#.##.#.#.
S.~~~#..#.#G
.#~~~#.~~.#.
.#.#.#.~~##.
...#...#....

# Reviews

## 2027-01-07, after the boardwalk (ced5a0a)
One bug, which takes unlucky timing. I found no wrong race, picture or answer key, and no panic.

### Bug: a maze that's saved during a run is overwritten
Make a maze that takes some seconds to race, and save another under the output's name meanwhile:

    python3 -c "import random; random.seed(1); s = 'S' + ''.join(random.choices('..#~0', k=39998)) + 'G'; print(*(s[i:i+200] for i in range(0, 40000, 200)), sep='\n')" > big
    rm -f new.txt
    tmp/main big --bites 10 --at 2 --out new.txt & sleep 2; echo S.G > new.txt; wait $!

- **The right answer:** new.txt still holds `S.G`, and the command exits with 2 and `--out would
  overwrite a maze`, as it does if that maze is there from the start. Rule 6 in NOTES.md says that
  the picture is never written to a file that's a valid maze.
- **What it did,** three times out of three: some ten seconds after the maze was saved, it replaced
  it with the picture, and exited with 0 and no warning. A classroom's maze is raced in
  milliseconds, so this takes a large one.

### For the owner to decide
These are gaps that README.md or NOTES.md names, or that an owner could accept. I saw each happen.
1. **Should `--out` replace a file that's neither a picture nor an answer key?** These were lost,
   with exit code 0:
   - A draft of another maze, with one typo, such as `O` for `0`.
   - The lesson that the maze came from, if the pipe changed its text, as in
     `tail -n +2 lesson.md | tr -d ' ' | cornrace --out lesson.md` for an indented maze. Dropping
     Windows line ends does the same.
   - The lesson that the maze came from, if it begins with `<svg `.

   `cornrace maze > maze` loses the maze too, but there it's the shell that empties it.
2. **Should an answer key be allowed after its maze, in a handout?**
   `(cat maze; cornrace maze --trace) > handout.txt` is refused with `printing would overwrite a
   maze`, as rule 6 asks, though it would only add to the file.
3. **Is a long wait all right with many bites?** With `--bites 99 --trace --at end`, the maze `big`
   above took 90 seconds and printed nothing meanwhile, as did a like one with no boardwalk. With
   10 bites it took 14 seconds, and with 3 it took 2. Four runs shared the machine's four cores.
4. **Should Ctrl-C clean up?** Interrupting `cornrace big --bites 3 --trace --out key.txt` after 5
   seconds left a hidden file of 780 MB, `.key.txt.….saving~`. A later save to the same name reuses
   it.

### What I tried
- 4,000 random mazes, from all boardwalk to mostly corn, up to 12 by 12 or 60 by 2 squares, with 0
  to 10^15 bites. Each whole key, a random stretch of it and the summary's costs matched a separate
  search written from README.md and NOTES.md. The stretch's SVG was always well-formed.
- In Chromium, every moment of five animations and stretches showed the same as its still, before,
  at and after the pause. I looked at four stills with boardwalks, one of them at the pause.
- Edges of `--at`, `--bites`, `--tick` and `--pause`. Mazes with odd line ends, tabs, a byte-order
  mark, UTF-16 or a second copy, and the program's own output as its input.
- Output to links, a named pipe, a folder, a full device and closed streams, two runs saving to one
  file, and a save that was killed or hit a size limit, which kept the earlier file.
- 200 by 200 squares of several kinds, 1,000 by 1,000, a row of 200,000, and 2,999 layers.

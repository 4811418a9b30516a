# Reviews

## 2027-01-07, after the boardwalk (ced5a0a)
One bug, which takes unlucky timing. I found no wrong race, picture or answer key, and no panic.

### Bug: a maze that's saved during a run is overwritten
Make a maze that takes some seconds to race, and save another under the output's name meanwhile:

    python3 -c "import random; random.seed(1); s = 'S' + ''.join(random.choices('..#~0', k=39998)) + 'G'; print(*(s[i:i+200] for i in range(0, 40000, 200)), sep='\n')" > big
    rm -f new.txt
    tmp/main big --bites 10 --at 2 --out new.txt & sleep 2; echo S.G > new.txt; wait $!

- **The right answer:** new.txt still holds `S.G`, and the command exits with 2 and `--out would
  overwrite a maze`, as it does if that maze is there from the start. Rule 6 in NOTES.md says that
  the picture is never written to a file that's a valid maze.
- **What it did,** three times out of three: some ten seconds after the maze was saved, it replaced
  it with the picture, and exited with 0 and no warning. A classroom's maze is raced in
  milliseconds, so this takes a large one.

### For the owner to decide
These are gaps that README.md or NOTES.md names, or that an owner could accept. I saw each happen.
1. **Should `--out` replace a file that's neither a picture nor an answer key?** These were lost,
   with exit code 0:
   - A draft of another maze, with one typo, such as `O` for `0`.
   - The lesson that the maze came from, if the pipe changed its text, as in
     `tail -n +2 lesson.md | tr -d ' ' | cornrace --out lesson.md` for an indented maze. Dropping
     Windows line ends does the same.
   - The lesson that the maze came from, if it begins with `<svg `.

   `cornrace maze > maze` loses the maze too, but there it's the shell that empties it.
2. **Should an answer key be allowed after its maze, in a handout?**
   `(cat maze; cornrace maze --trace) > handout.txt` is refused with `printing would overwrite a
   maze`, as rule 6 asks, though it would only add to the file.
3. **Is a long wait all right with many bites?** With `--bites 99 --trace --at end`, the maze `big`
   above took 90 seconds and printed nothing meanwhile, as did a like one with no boardwalk. With
   10 bites it took 14 seconds, and with 3 it took 2. Four runs shared the machine's four cores.
4. **Should Ctrl-C clean up?** Interrupting `cornrace big --bites 3 --trace --out key.txt` after 5
   seconds left a hidden file of 780 MB, `.key.txt.….saving~`. A later save to the same name reuses
   it.

### What I tried
- 4,000 random mazes, from all boardwalk to mostly corn, up to 12 by 12 or 60 by 2 squares, with 0
  to 10^15 bites. Each whole key, a random stretch of it and the summary's costs matched a separate
  search written from README.md and NOTES.md. The stretch's SVG was always well-formed.
- In Chromium, every moment of five animations and stretches showed the same as its still, before,
  at and after the pause. I looked at four stills with boardwalks, one of them at the pause.
- Edges of `--at`, `--bites`, `--tick` and `--pause`. Mazes with odd line ends, tabs, a byte-order
  mark, UTF-16 or a second copy, and the program's own output as its input.
- Output to links, a named pipe, a folder, a full device and closed streams, two runs saving to one
  file, and a save that was killed or hit a size limit, which kept the earlier file.
- 200 by 200 squares of several kinds, 1,000 by 1,000, a row of 200,000, and 2,999 layers.

## 2027-01-07, a second look at the same code (1f69637)
One more bug, which shows only when the picture plays in real time. I found no wrong race and no
panic. The bug and the questions above are still open.

### Bug: a large race skips its first ticks, and the pause with them
Make a maze of README's example size, 30 by 30 squares with 3 bites, and open race.svg in Chromium:

    python3 -c "import random; random.seed(1); s = 'S' + ''.join(random.choices('...#~', k=898)) + 'G'; print(*(s[i:i+30] for i in range(0, 900, 30)), sep='\n')" > m30
    tmp/main m30 --bites 3 --out race.svg

- **The right answer:** once it has opened, it shows ticks 1, 2 and 3, and pauses at 3 for six
  seconds, with the banner and the reasons. SPEC.md and rule 5 in NOTES.md ask for that pause.
  README.md warns only that a picture of this size is slow to open.
- **What it did,** three times out of three: it took 48 seconds to open, and showed `Tick 1 of
  3265`. The very next frame was tick 68, 69 or 72. The pause was never shown.
- **Smaller mazes,** made the same way and played once each:

  | Maze, with 3 bites | What was shown |
  |-|-|
  | 26 by 26 | no pause |
  | 24 by 24 | the pause, for 0.3 seconds |
  | 20 by 20 | no tick 2, and the pause for 4.3 seconds |
  | 20 by 12, which README.md recommends | no tick 2, and the pause for 4.7 seconds |

  mazes/farm.txt with 2 bites kept its pause, and so did m30 with `--at 1-200`.

I recorded the frames that headless Chromium painted, by `Page.startScreencast`, on an idle machine
with four cores. A faster machine may need a larger maze. Setting the picture's clock by hand, as
test/browser.py does, doesn't show this.

### For the owner to decide
I saw each of these happen.
1. **Should two pictures work when their text is pasted into one web page?** The second is drawn on
   the first one's maze, with no warning. In this page, the second race has mud that costs 9 at B1
   and no corn, and its routes cross that mud for "Cost 2":

       (printf 'S9G\n...\n' | tmp/main --at end; printf 'S.G\n###\n' | tmp/main --at end) > lesson.html

   README.md promises only a file that's opened by itself, and as two `<img>` files both are right.
2. **May the result show before the race?** While a picture opens, Chromium shows `Finished` and the
   routes and costs that it has read so far, which gives a class the answer. That lasted 4 seconds
   on the maze of 20 by 20, and 46 on m30. It follows from NOTES.md's rule for a viewer that can't
   animate.
3. **Should a line that only looks like a row count as one?** Here the goal is unreachable:

       S#.G
       .#..

   With a ruler of `0123` above it, or a blank line and `2027` below it, the cows walk over those
   digits to the goal, and the exit code is 0.

### What I tried
- Eight animations and a stretch, played in real time in Chromium.
- Every maze of 3 by 2 or 2 by 3 squares of `.`, `#`, `0` and `2`, with 0 to 2 bites, and every one
  of 3 by 3 with 2 bites, for four placings of the start and the goal: 111,616 races. The summary's
  best costs, fewest bites and fewest steps matched a separate search, and each picture had a banner
  just when the summary named a disagreement.
- The longest banners and reasons from 4,000 random mazes of up to 20 by 12 squares and 12 bites,
  measured in Chromium. All fit their boxes. I looked at four stills, one of them a single column
  with 11 layers. There was no other browser or slide program to try.
- Other spellings of a maze's path for `--out`: a trailing slash, `..` through a missing or linked
  folder, and dangling or looping links. Also names of 255 bytes or not in UTF-8, and joined,
  repeated or reordered options. No maze was harmed, and a private file stayed private.

// The two rows under the title that say what the sprites and lines mean.
import markup
import ./layout { Point, margin }
import ./sprites { Sheet, Sprite }

// An icon's sprites are drawn one over another.
data Entry { icon: List<Sprite>, words: Text }

const first_row: List<Entry> = [
  Entry { icon: [:mud5, :cost5], words: "mud: costs its number" },
  Entry { icon: [:corn], words: "corn: costs 1 and a bite" },
  Entry { icon: [:eaten], words: "eaten corn" },
  Entry { icon: [:start], words: "start" },
  Entry { icon: [:goal], words: "goal" },
  Entry { icon: [:waiting], words: "waiting" },
  Entry { icon: [:cow], words: "being taken" },
  Entry { icon: [:trodden], words: "taken" },
]

// The second row begins with the lines that appear when a cow arrives.
const lines: Html = """
  <g transform="translate({margin} 78)"><path d="M3 10h14" class="route" stroke-width="5"/><text x="27" y="15">route to the goal</text><path d="M189 15q19-16 38 0" class="hop"/><text x="236" y="15">a bite: the route goes on from the same square in the next layer</text></g>
  """

const after_the_lines: List<Entry> = [
  Entry { icon: [:boardwalk, :cost0], words: "boardwalk: costs nothing" },
]

pub fn draw(sheet: Sheet) -> Html {
  first = row(first_row, Point { x: margin, y: 51 }, sheet)
  second = row(after_the_lines, Point { x: 704, y: 78 }, sheet)
  "<g color='#6b6455' class='note'>{first}{second}{lines}</g>"
}

// It explains only the sprites that this picture has.
fn row(entries: [Entry], corner: Point, sheet: Sheet) -> Html {
  // An icon is scaled back from a square's size to 20 pixels.
  scale = (20.0 / F64(sheet.cell)).to_fixed(4)
  var parts = List<Html>(), x = corner.x
  for entry in entries {
    if not entry.icon.all(sprite => sheet.has(sprite)) { continue }

    icon = entry.icon.map(sprite => sheet.place(sprite, Point { x: 0, y: 0 }))
    parts.push("""
      <g transform='translate({x} {corner.y}) scale({scale})'>{icon}</g><text x='{x + 27}' y='{corner.y + 15}'>{entry.words}</text>
      """)
    x += 52 + entry.words.size * 13 / 2
  }

  "{parts}"
}

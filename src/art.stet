// How the picture looks: its styles, and a drawing for each sprite that fills a square. A drawing
// is 24 pixels wide, and takes its lane's color through currentColor.
import markup
import ./maze { Maze, MudCost }
import ./sprites { Sprite }

pub const styles: Html = embed "styles.html"

// The sprites that a picture of this maze has, each with its drawing.
pub fn drawings(maze: Maze) -> Map<Sprite, Html> {
  var all = Map<Sprite, Html>()
  for amount in 2..=9 {
    all[sprites.mud(amount)] = mud(amount)
    all[sprites.mud_cost(amount)] = cost(amount)
  }

  if maze.has_boardwalk() {
    all[:boardwalk] = boardwalk
    all[:cost0] = cost(0)
  }

  all[:corn] = corn
  all[:start] = start
  all[:goal] = goal
  all[:eaten] = eaten
  all[:trodden] = trodden
  all[:waiting] = waiting
  all[:waiting_goal] = waiting_goal
  all[:cow] = cow
  all
}

fn mud(amount: MudCost) -> Html {
  """
    <rect width="24" height="24" fill="#7a4a21" opacity="0.{amount * 6 + 28}"/><path d="M12 8q2-2 4 0t4 0M4 18q2-2 4 0t4 0" fill="none" stroke="#4d2c10" opacity="0.5"/>
    """
}

fn cost(amount: Int) -> Html {
  """
    <text x="4" y="8" class="mud">{amount}</text>
    """
}

const boardwalk: Html = """
  <rect width="24" height="24" fill="#6b4413"/><path d="M3 1v22M9 1v22M15 1v22M21 1v22" stroke="#f2c063" stroke-width="5"/><path d="M3 4h21M3 20h21" stroke="#6b4413" stroke-dasharray="0 6" stroke-linecap="round"/>
  """

const corn: Html = """
  <rect width="24" height="24" fill="#3f7d32"/><ellipse cx="12" cy="11" rx="2.8" ry="7" fill="#f0cb45"/><path d="M12 22Q5 19 5 9Q11 13 12 22Q13 13 19 9Q19 19 12 22" fill="#79b851"/>
  """

const start: Html = """
  <circle cx="12" cy="12" r="9" fill="#33302a"/><text x="12" y="16" class="start">S</text>
  """

const goal: Html = """
  <path d="M3 22V10L6 4L12 1L18 4L21 10V22Z" fill="#c62f21"/><path d="M8 21V12H16V21ZL16 12M8 12L16 21" fill="none" stroke="#fff" stroke-width="1.3"/>
  """

const eaten: Html = """
  <rect width="24" height="24" fill="#dfe8b4"/><path d="M5 22v-5M10 22v-3M14 22v-6M19 22v-4" stroke="#3f7d32" stroke-width="2"/>
  """

const trodden: Html = """
  <rect width="24" height="24" fill="currentColor" opacity="0.28"/><circle cx="12" cy="12" r="2" fill="currentColor"/>
  """

const waiting: Html = """
  <circle cx="12" cy="12" r="9" fill="#fff" stroke="currentColor" stroke-width="2"/>
  """

const waiting_goal: Html = """
  <circle cx="12" cy="12" r="13.5" fill="#fff" stroke="currentColor" stroke-width="2"/><path d="M3 22V10L6 4L12 1L18 4L21 10V22Z" fill="#c62f21"/><path d="M9 21V14.5H15V21ZL15 14.5M9 14.5L15 21" fill="none" stroke="#fff" stroke-width="1"/>
  """

const cow: Html = """
  <circle cx="12" cy="12" r="15" fill="currentColor"/><g stroke="#33302a" stroke-width="0.7" fill="#fff"><path d="M7 6Q3 4 5 0Q6 3 9 4M17 6Q21 4 19 0Q18 3 15 4" fill="#f3dfa2"/><ellipse cx="3" cy="9" rx="3.6" ry="2"/><ellipse cx="21" cy="9" rx="3.6" ry="2"/><rect x="5" y="3" width="14" height="17" rx="6.5"/><path d="M13 3.2Q19 4 19 12Q12 13 13 3.2" fill="#8d8478" stroke="none"/><ellipse cx="12" cy="18.5" rx="7.5" ry="4.8" fill="#f8b8c0"/></g><path d="M9 10v.6M15 10v.6M9.3 18v.6M14.7 18v.6" stroke="#33302a" stroke-width="2.2" stroke-linecap="round"/>
  """

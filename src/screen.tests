// Reads a drawn screen as a player would, finding each height by the ruler at its left.
import colors { ColorSupport }
import extra/tui { Color, Frame, Style }
import ./space { Column, Height, Spot }

pub data Letter { char: Char, style: Style }

// The rows beside the ruler, from the top one down.
pub data Screen { header: Text, rows: List<List<Letter>>, heights: List<Height> }

// The ruler has to be at the frame's left edge, as it is in a window that's 80 columns wide.
pub fn Screen.new(frame: Frame) -> Screen {
  var screen = Screen { header: frame.text().lines()[0], rows: [], heights: [] }
  for runs in frame.runs() {
    var row = List<Letter>()
    for run in runs {
      for char in run.text.chars { row.push(Letter { char, style: run.style }) }
    }

    // Plain blanks at the end of a row are left out of its runs.
    row.grow_to(frame.columns, Letter { char: ' ', style: Style {} })
    if row[2].char is not '│' | '┊' { continue }
    screen.heights.push(Height(text(row[..2]).trim().to_int() else panic("a row has no height")))
    screen.rows.push(row)
  }

  screen
}

// Returns the frame as a terminal with only those colors shows it.
pub fn on_terminal(frame: Frame, palette: ColorSupport) -> Frame {
  var pane = tui.Pane.new(80, tui.Dimension(frame.rows), 0)
  _ = pane.push(frame.runs().map(runs => tui.format_runs(runs, palette)).join("\r\n"))
  pane.frame(0)
}

pub fn Letter.is_legible(self) -> Bool {
  @char != ' ' and (@style.color is :usual or @style.color != @style.background)
}

pub fn text(letters: [Letter]) -> Text {
  var joined = ""
  for letter in letters { joined.push_char(letter.char) }
  joined
}

// Returns the three letters of a cell of the sky, or none if it's out of view.
pub fn Screen.cell(self, spot: Spot) -> [Letter]? {
  row = try @heights.find(spot.y)
  @rows[row][3 + 3 * spot.x..6 + 3 * spot.x]
}

// Returns the text of a cell that's in view.
pub fn Screen.glyphs(self, x: Int, y: Int) -> Text {
  text(@cell(Spot { x: Column(x), y: Height(y) }) else panic("a cell is out of view"))
}

pub fn Screen.background(self, spot: Spot) -> Color? { (try @cell(spot))[0].style.background }

// Returns the letter in the middle of each cell that has a digit there.
pub fn Screen.digits(self) -> Map<Spot, Letter> {
  var found = Map<Spot, Letter>()
  for index, row in @rows {
    for x in 0..space.columns {
      middle = row[4 + 3 * x]
      if middle.char.is_digit() { found[Spot { x: Column(x), y: @heights[index] }] = middle }
    }
  }

  found
}

// Returns a line of the list beside the sky, where each bird has three.
pub fn Screen.roster(self, bird: Size, line: Size) -> [Letter] { @rows[3 * bird + line][60..] }

// Returns the rows of the list of skies, with one space between words.
pub fn listed_skies(screen: Str) -> List<Text> {
  screen.lines().filter(line => line.contains("Par ")).map(line => line.words().list().join(" "))
}

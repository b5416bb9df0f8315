// The paper that a day is plotted on, and how large the day's page comes out on it. Lengths are in
// millimeters.
import ./units { page_height_in_millimeters }

pub const border = 10

const least_percent = 50
const greatest_percent = 150

pub type Side = Int where 100 <= it <= 1200
pub data Paper { width: Side, height: Side }

table named_paper(name: Str) -> Paper? {
  "a4"     => Paper { width: 297, height: 210 }
  "a3"     => Paper { width: 420, height: 297 }
  "a2"     => Paper { width: 594, height: 420 }
  "a1"     => Paper { width: 841, height: 594 }
  "letter" => Paper { width: 279, height: 216 }
  else     => none
}

Paper is Shown {
  fn text(self) -> Text { "{@width}x{@height}" }
}

pub Paper is FromText {
  misfit = "must be A4, A3, A2, A1, letter or WIDTHxHEIGHT, each from 100 to 1200 mm"

  fn read(text: Str) -> Paper? {
    if named_paper(text.lower_ascii()) is some(paper) { return paper }
    (width, height) = try read_pair(text)
    Paper { width: try Side.of(width), height: try Side.of(height) }
  }
}

pub type SheetCount = Int where 1 <= it <= 4
pub data Sheets { columns: SheetCount = 1, rows: SheetCount = 1 }

pub fn Sheets.are_several(self) -> Bool { @columns > 1 or @rows > 1 }

Sheets is Shown {
  fn text(self) -> Text { "{@columns}x{@rows}" }
}

pub Sheets is FromText {
  misfit = "must be COLUMNSxROWS, each from 1 to 4"

  fn read(text: Str) -> Sheets? {
    (columns, rows) = try read_pair(text)
    Sheets { columns: try SheetCount.of(columns), rows: try SheetCount.of(rows) }
  }
}

// Reads two whole numbers, as in "420x297".
fn read_pair(text: Str) -> (Int, Int)? {
  lowered = text.lower_ascii()
  (first, second) = lowered.cut('x')
  (try Int.of(try first.parse_digits(10)), try Int.of(try (try second).parse_digits(10)))
}

// The size of what's left of the sheets, once they're trimmed and joined.
pub fn joined_area(paper: Paper, sheets: Sheets) -> (Int, Int) {
  (sheets.columns * (paper.width - 2 * border), sheets.rows * (paper.height - 2 * border))
}

pub type Percent = Int where least_percent <= it <= greatest_percent

// `page_width` is the page's at 100%.
pub data Layout { paper: Paper, sheets: Sheets, page_width: Side, percent: Percent }

// The page as a sheet of its own. Its margins are wider than a border.
pub fn Layout.full_size(page_width: Side) -> Layout {
  paper = Paper { width: page_width, height: page_height_in_millimeters }
  Layout { paper, sheets: Sheets {}, page_width, percent: 100 }
}

// The page would only fit at this percent.
pub data TooSmall { percent: Int }

pub fn Layout.fitted(page_width: Side, paper: Paper, sheets: Sheets) -> Layout {
  // The page is as large as fits, up to 150%, on the paper that was asked for.
  claim if succeeds {
    result.paper == paper
      and result.sheets == sheets
      and result.page_width == page_width
      and fits(page_width, result.percent, paper, sheets)
      and (result.percent == 150 or not fits(page_width, result.percent + 1, paper, sheets))
  }

  // Paper is refused exactly when the page doesn't fit it at 50%.
  claim succeeds == fits(page_width, 50, paper, sheets)

  (width, height) = joined_area(paper, sheets)
  largest = min(100 * width / page_width, 100 * height / page_height_in_millimeters)
  percent = Percent.of(min(largest, greatest_percent)) else fail TooSmall { percent: largest }
  Layout { paper, sheets, page_width, percent }
}

spec fn fits(page_width: Int, percent: Int, paper: Paper, sheets: Sheets) -> Bool {
  page_width * percent <= 100 * sheets.columns * (paper.width - 20)
    and 420 * percent <= 100 * sheets.rows * (paper.height - 20)
}

pub fn Layout.scale(self) -> F64 { F64(@percent) / 100.0 }

// As in "420x297 mm, 1x1 sheets, 65%".
pub fn Layout.summary(self) -> Text { "{@paper} mm, {@sheets} sheets, {@percent}%" }

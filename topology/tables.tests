import ../exact/fraction { exact_point }
import ../exact/grid { Point }
import ../exact/spot { Spot }

// Each meeting's example is its row and its column.
fn parsed(symbols: Str) -> Table {
  table_of((first, second) => {
    symbol = symbols[3 * Int(first) + Int(second)]
    dimension = Dimension.all[1 + Int(try symbol.to_digit(10))]
    Meeting { dimension, example: exact_point(Spot(Point(Int(first), Int(second)))) }
  })
}

fn relations_of(symbols: Str) -> Text {
  parsed(symbols).relations().map(found => found.name).join(" ")
}

test relations_of {
  "FF2FF1212" => "disjoint"
  "FF2F11212" => "intersects touches"
  "212101212" => "intersects overlaps"
  "212FF1FF2" => "intersects contains covers"
  "2FF1FF212" => "intersects within covered_by"
  "2FFF1FFF2" => "equals intersects contains within covers covered_by"
  "0F1FF0102" => "intersects crosses"
  "1010F0102" => "intersects overlaps"
  "101FF0212" => "intersects crosses"
  "F1FF0F212" => "intersects touches covered_by"
  "0F0FFF0F2" => "intersects overlaps"
  "FFFFFFFF2" => "equals disjoint"
}

test "transposing moves each example along with its dimension" {
  swapped = parsed("101FF0212").transposed()
  expect "{swapped}" == "1F20F1102"
  expect swapped.example(:exterior, :boundary)?.to_point() == Point(1, 2)
  expect swapped.example(:interior, :boundary) is none
}

// The pictures of trains and tortoises. They all face east.
import extra/tui { Color }
import ./palette
import ./tortoise { Age }
import ./train { Kind }

pub table train_picture(kind: Kind) -> [Str; 2] {
  :goods   => ["▄▟██▙▄ ▟████▙ ▄▟██▙▄ █▀█▄▄█▖", "▀●▀▀●▀─▀●▀▀●▀─▀●▀▀●▀─▀●●▀●●▀"]
  :local   => ["█▀█▀█▀█ █▀█▀██▀▙", "▀●▀▀▀●▀─▀●▀▀▀▀●▀"]
  :express => ["█▀█▀█▀█ █▀█▀█▀█ █████▀█▙▄▖", "▀●▀▀▀●▀─▀●▀▀▀●▀─▀●●▀▀▀●●▀▀"]
}

pub table train_color(kind: Kind) -> Color {
  :goods   => palette.tan
  :local   => palette.blue
  :express => palette.red
}

pub table shell(age: Age) -> Str {
  :young   => "▂▄▂"
  :grown   => "▄▆▄"
  :ancient => "▄▇▇▄"
}

// Turns a picture to face west.
pub fn mirrored(picture: Str) -> Text {
  var turned = ""
  for part in picture.char_list().reversed() {
    turned.push_char(match part {
      '▙' => '▟'
      '▟' => '▙'
      '▖' => '▗'
      else => part
    })
  }

  turned
}

expect mirrored("▟█▙▖") == "▗▟█▙"

test "a train is drawn as long as it is" {
  kind = each(Kind.all)
  expect train_picture(kind).all(row => row.char_count() * train.column == kind.length)
}

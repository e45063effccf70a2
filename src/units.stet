// How heights are shown.
import ./family { Height }
import ./inches

pub type Unit = centimeters | inches

pub fn Unit.write(self, height: Height) -> Text {
  match self {
    :centimeters => in_centimeters(height)
    :inches => inches.written(height)
  }
}

// This takes more than a Height, since a family may need a door that's higher than any.
pub fn in_centimeters(millimeters: Int) -> Text { "{millimeters / 10}.{millimeters % 10} cm" }

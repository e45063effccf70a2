test "reads feet, inches or both" {
  expect read_millimeters("4ft") == 1219.0
  expect read_millimeters("4'") == 1219.0
  expect read_millimeters("4ft1in") == 1245.0
  expect read_millimeters("4'1\"") == 1245.0
  expect read_millimeters("49\"") == 1245.0
  expect read_millimeters("49-1/2in") == 1257.0
  expect read_millimeters("4ft2.5in") == 1283.0
  expect read_millimeters("4'0-3/8\"") == 1229.0
  expect read_millimeters("3ft11-15/16in") == 1218.0
  expect read_millimeters("4'11.999\"") == 1524.0
  expect read_millimeters("52-1/2in") == 1334.0
  expect read_millimeters("49-0/2in") == 1245.0
}

test "a malformed height isn't read" {
  expect read_millimeters(
    each(
      "ft",
      "'1\"",
      "4.5ft",
      "4-1/2'",
      "-4ft",
      "4ftin",
      "4'1",
      "4'1''",
      "4'1in",
      "4ft1\"",
      "4'1'1\"",
      "4ft12in",
      "4'12.0\"",
      "4'-1\"",
      "4'+1\"",
      "4'1.5e1\"",
      "4'1-2\"",
      "4'1/2\"",
      "1/2in",
      "49-in",
      "49-2/2in",
      "49-3/2in",
      "49-0/0in",
      "49--1/2in",
      "49-1/-2in",
      "49-1/2/3in",
      "49.5-1/4in",
      "49-1.5/4in",
    )
  ) is none
}

// Returns the four ways to write some whole inches, and then a part of one.
fn spellings(whole: Int, part: Str) -> [Text; 4] {
  (feet, inches) = (whole / 12, whole % 12)
  ["{whole}{part}in", "{whole}{part}\"", "{feet}ft{inches}{part}in", "{feet}'{inches}{part}\""]
}

// With 254 as the denominator, one fraction in ten is exactly half a millimeter over.
test "every fraction is rounded to the millimeter, halves up, however it's written" {
  denominator = each(2, 3, 8, 16, 64, 254)
  for parts in 11 * denominator..109 * denominator {
    millimeters = F64((parts * 254 + 5 * denominator) / (10 * denominator))
    for text in spellings(parts / denominator, "-{parts % denominator}/{denominator}") {
      expect read_millimeters(text) == millimeters
    }
  }
}

test "every thousandth is rounded to the millimeter, halves up, however it's written" {
  for thousandths in 11_000..109_000 {
    millimeters = F64((thousandths * 254 + 5000) / 10_000)
    for text in spellings(thousandths / 1000, ".{(thousandths % 1000).zero_pad(3)}") {
      expect read_millimeters(text) == millimeters
    }
  }
}

test "huge numbers don't overflow" {
  huge = Int.max_value()
  expect read_millimeters("48-{huge - 1}/{huge}in") == 1245.0
  for text in ["{huge}'11-1/2\"", "{huge}ft", "{huge}-1/2in"] {
    expect (read_millimeters(text) else F64.infinity()) > 2750.0
  }
}

test written {
  1219 => "4' 0\""
  1240 => "4' 0⅞\""
  1257 => "4' 1½\""
  1217 => "3' 11⅞\""
  1218 => "4' 0\""
  300  => "0' 11¾\""
  2750 => "9' 0¼\""
}

test "every height that's typed in eighths is written unchanged" {
  parts = [
    ("", ""),
    ("-1/8", "⅛"),
    ("-1/4", "¼"),
    ("-3/8", "⅜"),
    (".5", "½"),
    ("-5/8", "⅝"),
    ("-6/8", "¾"),
    (".875", "⅞"),
  ]
  for eighths in 95..=866 {
    (typed, shown) = parts[eighths % 8]
    for text in spellings(eighths / 8, typed) {
      height = read_millimeters(text)?.to_int() else panic("{text} is a height")
      expect written(height) == "{eighths / 96}' {eighths % 96 / 8}{shown}\""
    }
  }
}

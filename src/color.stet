// The colors of yarn. Whether a stitch can be stood on follows from its color alone.

// `letter` stands for the color in a knitting chart, where the woolly colors are the capitals.
pub table Color | is_woolly: Bool | letter: Char {
  cream         | true            | 'C'
  gold          | true            | 'G'
  rose          | true            | 'R'
  navy          | false           | 'n'
  teal          | false           | 't'
  plum          | false           | 'p'
  moss          | false           | 'm'
  wine          | false           | 'w'
}

pub fn Color.from_letter(letter: Char) -> Color? {
  Color.all.first_where(color => color.letter == letter)
}

test "each color has a letter of its own, which is a capital if it's woolly" {
  color = each(Color.all)
  expect Color.from_letter(color.letter) == color
  expect color.is_woolly == (color.letter is 'A'..='Z')
}

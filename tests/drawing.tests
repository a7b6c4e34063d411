// Helpers that make parts of a message from generated numbers.

// Puts one of the seed's digits in place of each #.
pub fn filled(shape: Str, seed: u64) -> Text {
  var text = "", rest = seed
  for c in shape.chars {
    if c == '#' {
      text.add("{rest % 10}")
      rest /= 10
    } else {
      text.push_char(c)
    }
  }

  text
}

pub fn pick(choices: [Text], choice: u8) -> Text { choices[choice % choices.size] }

pub const phone_shapes: List<Text> = [
  "+## ## #### ####",
  "+## # ## ## ## ##",
  "+#-###-###-####",
  "+###############",
  "+## (#)## #### ####",
  "+## (#)# ## ## ## ##",
  "+## ## #### ## ##",
  "00## # ## ## ## ##",
  "(+##) ## #### ####",
  "(+#) ###-###-####",
  "#-###-### ####",
  "###-#### ####",
  "####-### ###",
  "(###) ###-####",
  "# (###) ###-####",
  "###-###-####",
  "###.###.####",
  "### #### ####",
  "##### ######",
  "###-####",
  "##########",
  "+###########",
  "+# (###) ###-####",
  "(###)###-####",
  "#-###-###-####",
]

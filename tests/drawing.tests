// Helpers that make parts of a message from generated numbers.

// Puts one of the seed's digits in place of each #.
pub fn filled(shape: Str, seed: u64) -> Text {
  var text = "", rest = seed
  for c in shape.chars {
    if c == '#' {
      text.add("{rest % 10}")
      rest /= 10
    } else {
      text.push_char(c)
    }
  }

  text
}

pub fn pick(choices: [Text], choice: u8) -> Text { choices[choice % choices.size] }

pub const phone_shapes: List<Text> = [
  "+## ## #### ####",
  "+## # ## ## ## ##",
  "+#-###-###-####",
  "+###############",
  "+## (#)## #### ####",
  "+## (#)# ## ## ## ##",
  "+## ## #### ## ##",
  "00## # ## ## ## ##",
  "(+##) ## #### ####",
  "(+#) ###-###-####",
  "#-###-### ####",
  "###-#### ####",
  "####-### ###",
  "(###) ###-####",
  "# (###) ###-####",
  "###-###-####",
  "###.###.####",
  "### #### ####",
  "##### ######",
  "###-####",
  "##########",
  "+###########",
  "+# (###) ###-####",
  "(###)###-####",
  "#-###-###-####",
]

pub const serial_shapes: List<Text> = [
  "##", "####", "ZN ######", "SN ##", "QX", "202#-11-1#", "###-###-####", "4#.##", "LEFT-##",
  "right#", "1#/11/202#", "11/1#/202#",
]

pub const lettered_shapes: List<Text> = [
  "AB ##", "BTE ####", "## AB ##", "#### EX", "XQZT ##", "K ##",
]

// What may follow the last serial number of a sentence.
pub const serial_endings: List<Text> = [
  ".",
  " are ready.",
  " ship on 1-15-2027 for $50.",
  " ship on 15-1-2027 for £50.",
  " cost 49.99 on 3/4.",
  ": 1-15-2027.",
  ": 15-1-2027.",
]

// Random text seldom looks like a value, so messages are made by joining these.
const fragments: List<Text> = [
  " ", " ", " ", " ", "-", "-", "/", ".", ",", ":", "(", ")", "+", "#", "%", "\n", "$", "€", "0",
  "00", "1", "3", "03", "12", "15", "50", "555", "000", "0199", "2027", "987654321", "3/4/2027",
  "10:30", "555-010-0199", "49.95", "B", "3rd ", " am ", " serial ", " numbers ", " is ", " call ",
  " costs ", " on ", " days ", " dollars ", " fifty ", " hundred ",
]

pub fn joined(picks: [u8]) -> Text { picks.map(choice => pick(fragments, choice)).join("") }

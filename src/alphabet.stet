// Sorts names as a shell does under en_US.UTF-8, with glibc 2.36: by their letters and digits, then
// by accents, then by case, and last by punctuation. It knows ASCII and the characters from À to ÿ.
// Any other sorts by its bytes, as a letter that comes after all those.

// Both are in the order that they sort in. A variant is one of æ, ð and ß.
type Accent =
  | plain
  | acute
  | grave
  | circumflex
  | ring
  | diaeresis
  | tilde
  | stroke
  | cedilla
  | variant

type Case = lower | lower_variant | upper | upper_variant

// Takes a small letter from à to ÿ, or ß.
table letters_of(small: Char) -> Str {
  'ß'        => "ss"
  'à'..='å'  => "a"
  'æ'        => "ae"
  'ç'        => "c"
  'è'..='ë'  => "e"
  'ì'..='ï'  => "i"
  'ð'        => "d"
  'ñ'        => "n"
  'ò'..='ø'  => "o"
  'ù'..='ü'  => "u"
  'ý' or 'ÿ' => "y"
  else       => "~"  // þ is a letter of its own, after z.
}

table accent_of(small: Char) -> Accent {
  'á' or 'é' or 'í' or 'ó' or 'ú' or 'ý' => :acute
  'à' or 'è' or 'ì' or 'ò' or 'ù'        => :grave
  'â' or 'ê' or 'î' or 'ô' or 'û'        => :circumflex
  'å'                                    => :ring
  'ä' or 'ë' or 'ï' or 'ö' or 'ü' or 'ÿ' => :diaeresis
  'ã' or 'ñ' or 'õ'                      => :tilde
  'ø'                                    => :stroke
  'ç'                                    => :cedilla
  'æ' or 'ð' or 'ß'                      => :variant
  else                                   => :plain
}

type Class = letter | digit | punctuation

table class_of(char: Char) -> Class {
  'a'..='z' or 'A'..='Z'           => :letter
  '$' or '0'..='9'                 => :digit
  '\u{0}'..='\u{7f}' or '×' or '÷' => :punctuation
  else                             => :letter
}

// Each level is compared only if those before it are equal. None has a zero, so that can end one.
type Levels {
  letters: List<u8> = [],
  accents: List<u8> = [],
  cases: List<u8> = [],
  punctuation: List<u8> = [],
}

const no_punctuation: u8 = 0xff

pub fn sort_key(name: [u8]) -> List<u8> {
  var levels = Levels {}, last_two = (Class.letter, Class.letter), at = 0
  while at < name.size {
    (char, size) = name.decode_char(at) else ('\u{fffd}', 1)
    class = class_of(char)

    // glibc reads the accents of what lies between letters backward, and misses the last but one.
    // So 1_a comes before _1a, though punctuation otherwise comes first.
    if class == :letter and last_two is (:digit, :digit | :punctuation) { _ = levels.accents.pop() }

    if class == :punctuation {
      levels.punctuation.extend(name[at..at + size])
    } else {
      levels.add(char, name[at..at + size])
    }

    last_two = (last_two.1, class)
    at += size
  }

  concat([levels.letters, [0], levels.accents, [0], levels.cases, [0], levels.punctuation])
}

// Takes a letter or a digit.
fn Levels.add(edit self, char: Char, bytes: [u8]) {
  @punctuation.push(no_punctuation)
  is_upper = char is 'A'..='Z' | 'À'..='Þ'
  small = if is_upper { Char(u8(Int(char) + 0x20)) } else { char }
  if small is 'ß'..='ÿ' {
    @letters.extend(letters_of(small))
  } else {
    for byte in bytes { @letters.push(byte.lower_ascii()) }
  }

  case: Case = if is_upper { :upper } else { :lower }
  variant_case: Case = if is_upper { :upper_variant } else { :lower_variant }
  match accent_of(small) {
    :plain => @weigh(:plain, case)
    :variant => {
      @weigh(:plain, variant_case)
      @weigh(:variant, :lower_variant)
      if letters_of(small).size == 2 { @weigh(:plain, variant_case) }
    }
    accent => {
      @weigh(:plain, case)
      @weigh(accent, :lower)
    }
  }
}

fn Levels.weigh(edit self, accent: Accent, case: Case) {
  @accents.push(u8(Int(accent) + 1))
  @cases.push(u8(Int(case) + 1))
}

// Templates for tests to draw. A sketch knows how an editor would write it and what a reader should
// see, and uses none of the program's code for either.

pub table Tongue | numerals: Str | is_zero_singular: Bool {
  en             | "0123456789"  | false
  hi             | "०१२३४५६७८९"  | true
  ta             | "௦௧௨௩௪௫௬௭௮௯"  | false
  ur             | "۰۱۲۳۴۵۶۷۸۹"  | false
}

// Plain text, much of which looks like syntax.
pub table Word | written: Str         | shown: Str {
  hindi        | "बिल"                | "बिल"
  space        | " "                  | " "
  newline      | "\n"                 | "\n"
  digits       | "1000"               | "1000"
  keywords     | ", plural, =0 other" | ", plural, =0 other"
  open         | `\{`                 | `{`
  close        | `\}`                 | `}`
  backslash    | `\\`                 | `\`
  not_a_slot   | `\{n\}`              | `{n}`
}

pub table Gap | text: Str {
  tight       | ""
  space       | " "
  line        | "\n\t"
}

pub type Slot = who | n | m | fee
pub type Bit = word(Word) | slot(Slot, Gap)

// With so few, a count often has a case of its own.
pub type Few = Int where 0 <= it <= 3

pub data Choice {
  is_by_m: Bool,
  exact: List<(Few, List<Bit>)>,
  one: List<Bit>,
  other: List<Bit>,
  first_case: Few,
  gap: Gap,
}

pub type Stroke = bit(Bit) | choice(Choice)

pub data Given { tongue: Tongue, who: Text, n: u32, m: u32, rupees: u32 }

// Whatever is drawn around these, the template is complete.
pub fn essentials() -> List<Stroke> {
  Slot.all.map(slot => Stroke.bit(:slot(slot, :tight))) + [false, true].map(is_by_m => {
    Stroke.choice(Choice { is_by_m, exact: [], one: [], other: [], first_case: 0, gap: :space })
  })
}

pub fn written(strokes: [Stroke]) -> Text {
  strokes
    .map(stroke => match stroke {
      :bit(bit) => written_bits([bit])
      :choice(choice) => choice.written()
    })
    .join("")
}

fn written_bits(bits: [Bit]) -> Text {
  bits
    .map(bit => match bit {
      :word(word) => "{word.written}"
      :slot(slot, gap) => "\{{gap.text}{slot.name}{gap.text}}"
    })
    .join("")
}

fn Choice.written(self) -> Text {
  gap = @gap.text
  cases = Map.of_pairs(@exact).map((count, bits) => "={count}{gap}\{{written_bits(bits)}}")
    + ["one{gap}\{{written_bits(@one)}}", "other{gap}\{{written_bits(@other)}}"]
  first = @first_case % cases.size
  opening: List<Text> = ["\{", if @is_by_m { "m" } else { "n" }, ",", "plural", ","]
  (opening + cases[first..] + cases[..first]).join(gap) + "{gap}}"
}

pub fn Given.shown(self, strokes: [Stroke], is_isolated: Bool) -> Text {
  (start, end) = if is_isolated { ("\u{2068}", "\u{2069}") } else { ("", "") }
  bits = strokes.flat_map(stroke => @bits_of(stroke))
  bits
    .map(bit => match bit {
      :word(word) => "{word.shown}"
      :slot(:who, _) => "{start}{@who}{end}"
      :slot(:n, _) => "{start}{@number(@n)}{end}"
      :slot(:m, _) => "{start}{@number(@m)}{end}"
      :slot(:fee, _) => "{start}-{@number(@rupees)}.{@number(50)}{end}"
    })
    .join("")
}

fn Given.bits_of(self, stroke: Stroke) -> List<Bit> {
  match stroke {
    :bit(bit) => [bit]
    :choice(choice) => {
      count = Int(if choice.is_by_m { @m } else { @n })
      if choice.exact.last_where(case => case.0 == count) is some(case) { return case.1 }
      if count == 1 or (count == 0 and @tongue.is_zero_singular) {
        choice.one
      } else {
        choice.other
      }
    }
  }
}

fn Given.number(self, value: u32) -> Text {
  numerals = @tongue.numerals.char_list()
  var rest = Int(value), text = "", place = 0
  loop {
    comma = if place is 3 | 5 | 7 | 9 { "," } else { "" }
    text = "{numerals[rest % 10]}{comma}{text}"
    rest /= 10
    place += 1
    if rest == 0 { return text }
  }
}

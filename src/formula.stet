// Chemical formulas, such as H2O, Ca(OH)2 and SO4^2-.

import scan

// Counts are whole numbers of 32 bits, so that a reaction's totals can be added up exactly.
pub data Formula { atoms: Map<Text, u32>, charge: i32 = 0 }

pub table FormulaError | message: Str {
  expected_atom        | "expected a symbol that starts with a capital, such as C or Na"
  unmatched_bracket    | "its brackets don't match"
  bad_count            | "each atom's count has to be from 1 to 4,294,967,295"
  bad_charge           | "write a charge after a ^, as in H^+ or SO4^2-"
}

const capitals = ascii_set_where(c => c is 'A'..='Z')
const small_letters = ascii_set_where(c => c is 'a'..='z')
const digits = ascii_set("0123456789")

pub fn Formula.count(self, element: Str) -> u32 { @atoms.get(element) else 0 }

pub fn parse(text: Str) -> Formula {
  (body, suffix) = text.cut('^')
  charge = if suffix is some(written) { parse_charge(written) } else { 0 }
  Formula { atoms: parse_atoms(body), charge }
}

fn parse_charge(text: Str) -> i32 {
  written = text.strip_suffix("+") else text.strip_suffix("-") else fail FormulaError.bad_charge
  number = if written.is_empty() { 1 } else { written.to_u64() else fail FormulaError.bad_charge }
  size = i32.of(number) else fail FormulaError.bad_charge
  if text.ends_with("-") { -size } else { size }
}

// A bracket that's still open, with the atoms that came before it.
type OpenGroup { before: Map<Text, u32>, closer: Text }

fn parse_atoms(text: Str) -> Map<Text, u32> {
  var scanner = scan.new(text), atoms = Map<Text, u32>(), open = List<OpenGroup>()
  while scanner.peek_byte() is some(next) {
    if scanner.eat("(") or scanner.eat("[") {
      closer = if next == '(' { ")" } else { "]" }
      open.push(OpenGroup { before: replace(edit atoms, Map()), closer })
    } else if next is ')' | ']' {
      group = open.pop() else fail FormulaError.unmatched_bracket
      if not scanner.eat(group.closer) { fail FormulaError.unmatched_bracket }
      if atoms.is_empty() { fail FormulaError.expected_atom }

      repeats = read_count(edit scanner)
      inside = replace(edit atoms, group.before)
      for element, count in inside {
        add_atoms(edit atoms, element, count.checked_mul(repeats) else fail FormulaError.bad_count)
      }
    } else if capitals.has(next) {
      _ = scanner.next()
      element = "{Char(next)}{scanner.eat_while(small_letters)}"
      add_atoms(edit atoms, element, read_count(edit scanner))
    } else {
      fail if next is '+' | '-' { FormulaError.bad_charge } else { FormulaError.expected_atom }
    }
  }

  if not open.is_empty() { fail FormulaError.unmatched_bracket }
  if atoms.is_empty() { fail FormulaError.expected_atom }
  atoms
}

fn read_count(edit scanner: scan.Scanner) -> u32 {
  written = scanner.eat_while(digits)
  if written.is_empty() { return 1 }

  // A leading zero is most often a mistyped O, as in C02.
  if written.starts_with("0") { fail FormulaError.bad_count }
  number = written.to_u64() else fail FormulaError.bad_count
  u32.of(number) else fail FormulaError.bad_count
}

fn add_atoms(edit atoms: Map<Text, u32>, element: Str, count: u32) {
  edit total = atoms.get_or_insert(element, 0)
  total = total.checked_add(count) else fail FormulaError.bad_count
}

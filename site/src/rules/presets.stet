// Tables to start from. Sprout is made up, and the others have some of a real notation's operators.
import ./table_text

pub table Preset | label: Str             | text: Str {
  sprout         | "Sprout"               | sprout_text
  arithmetic     | "School arithmetic"    | arithmetic_text
  c              | "C"                    | c_text
  spreadsheet    | "Spreadsheet formulas" | spreadsheet_text
  smalltalk      | "Smalltalk"            | smalltalk_text
}

const sprout_text = """
  language: Sprout
  right: power **
  prefix: negative -
  left: times *
  left: plus +
  left: equals ==
  prefix: not !
  left: and &&
  """

const arithmetic_text = """
  language: School arithmetic
  postfix: factorial !
  right: power ^
  prefix: negative -
  left: times ×, divided by ÷
  left: plus +, minus -
  """

const c_text = """
  language: C
  prefix: not !
  left: times *
  left: plus +
  left: shift left <<
  left: less than <
  left: equals ==
  left: bit and &
  left: and &&
  left: or ||
  """

const spreadsheet_text = """
  language: Spreadsheet formulas
  prefix: negative -
  postfix: percent %
  left: power ^
  left: times *
  left: plus +
  left: joined with &
  left: equals =
  """

const smalltalk_text = """
  language: Smalltalk
  postfix: squared, negated
  left: times *, plus +, less than <, equals =
  """

expect Preset.all.all(preset => table_text.read(preset.text).table.language == preset.label)

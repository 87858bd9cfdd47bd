// Tables to start from.

pub const sprout = """
  language: Sprout
  right: power **
  prefix: negative -
  left: times *
  left: plus +
  left: equals ==
  prefix: not !
  left: and &&
  """

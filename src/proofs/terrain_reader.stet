part of terrain_reader

// A tab that marks an empty cell begins the line, or comes straight after a tab or a space.
proof fn empty_cell_shows(line: [u8], at: Int) {
  claim if terrain_format.marks_empty_cell(line, at) {
    line.starts_with("\t") or line.contains("\t\t") or line.contains(" \t")
  }

  if terrain_format.marks_empty_cell(line, at) and at > 0 {
    prove appears_at(line, "\t\t", at - 1) or appears_at(line, " \t", at - 1)
  }
}

// What an onboard file may hold and what it means, for claims.
import ./onboard { Scale }

// The lines before the first empty one, without their LF or CR LF.
pub spec fn rows_of(source: [u8]) -> [List<u8>] {
  lines = source.line_list()
  lines[..lines.find_where(line => line.size == 0) else lines.size]
}

pub spec fn lines_after_map(source: [u8]) -> [List<u8>] {
  source.line_list()[rows_of(source).size..]
}

pub spec fn has_only_cells(line: [u8]) -> Bool {
  every byte in line { byte is '.' | 'X' | 'T' | 'C' | 'B' | '?' }
}

// So many cells cover so many sites, and one fewer wouldn't.
pub spec fn just_cover(cells: Int, scale: Int, sites: Int) -> Bool {
  (cells - 1) * scale < sites <= cells * scale
}

pub spec fn is_well_formed(source: [u8], width: Int, height: Int, scale: Int) -> Bool {
  just_cover(rows_of(source).size, scale, height)
    and every row in rows_of(source) { just_cover(row.size, scale, width) and has_only_cells(row) }
}

// The file has a dot for the cell that holds the site (x, y).
pub spec fn accepts(source: [u8], scale: Scale, x: Int, y: Int) -> Bool {
  rows_of(source).get(y / scale) is some(row) and row.get(x / scale) == '.'
}

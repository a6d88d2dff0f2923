// Reads a sheet from a picture, in which # is skin.
pub fn sheet(rows: [Str]) -> List<Bool> { rows.flat_map(row => row.bytes.map(c => c == '#')) }

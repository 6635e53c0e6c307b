// The bytes of each part of a file, as README.md gives them. Nothing here is compiled.
part of binary

// A file reads back as it was written, so it means the same in either byte order.
pub proof fn reads_back(file: GridFile) {
  claim if encode(file) returns bytes { decode(bytes) == file }
}

// A good file is refused if it loses its end, or if anything is added to it.
pub proof fn changed_size_is_refused(shorter: [u8], longer: [u8]) {
  require shorter.size < longer.size, longer.starts_with(shorter)

  claim if decode(shorter) succeeds { decode(longer) fails _ }
  claim if decode(longer) succeeds { decode(shorter) fails _ }
}

// Changing any one byte of a good file makes it one that's refused.
pub proof fn changed_byte_is_refused(good: [u8], damaged: [u8], at: Int, byte: u8) {
  require 0 <= at < good.size, byte != good[at], damaged == good.with_item_at(at, byte)

  claim if decode(good) succeeds { decode(damaged) fails _ }

  if decode(good) returns original and decode(damaged) returns other {
    // The two byte order marks differ in both of their bytes.
    prove original.order == other.order
    size = good.size - checksum_size
    if at < size {
      crc.crc32_shows_change(0, good[..size], at, byte)
      prove damaged[..size] == good[..size].with_item_at(at, byte)
      prove damaged[size..] == good[size..]
    } else {
      prove damaged[..size] == good[..size]
    }
  }
}

spec fn file_bytes(file: GridFile) -> List<u8> {
  body = header_bytes(file.order) + set_bytes(file.order, file.set)
  body + u32_bytes(file.order, crc.crc32_of(0, body))
}

spec fn header_bytes(order: ByteOrder) -> List<u8> {
  if order == :big { ['S', 'H', 'F', 'G', 1, 2, 0, 1] } else { ['S', 'H', 'F', 'G', 2, 1, 1, 0] }
}

spec fn set_bytes(order: ByteOrder, set: GridSet) -> List<u8> {
  district_bytes(order, set.district)
    + u32_bytes(order, u32.wrap(set.grids.size))
    + grids_bytes(order, set.grids)
}

spec fn district_bytes(order: ByteOrder, district: Rect) -> List<u8> {
  i64_bytes(order, district.x.low)
    + i64_bytes(order, district.y.low)
    + i64_bytes(order, district.x.high)
    + i64_bytes(order, district.y.high)
}

spec fn grids_bytes(order: ByteOrder, grids: [Grid]) -> List<u8> {
  grids.flat_map(grid => grid_bytes(order, grid))
}

spec fn grid_bytes(order: ByteOrder, grid: Grid) -> List<u8> {
  name_bytes(order, grid.name)
    + axis_bytes(order, grid.x)
    + axis_bytes(order, grid.y)
    + rows_bytes(order, grid.rows)
}

spec fn name_bytes(order: ByteOrder, name: Str) -> List<u8> {
  u32_bytes(order, u32.wrap(name.size)) + name.bytes
}

spec fn axis_bytes(order: ByteOrder, axis: Axis) -> List<u8> {
  i64_bytes(order, axis.start) + i64_bytes(order, axis.step) + u32_bytes(order, u32(axis.count))
}

spec fn rows_bytes(order: ByteOrder, rows: [List<Shift>]) -> List<u8> {
  rows.flat_map(row => row_bytes(order, row))
}

spec fn row_bytes(order: ByteOrder, row: [Shift]) -> List<u8> {
  row.flat_map(node => node_bytes(order, node))
}

spec fn node_bytes(order: ByteOrder, node: Shift) -> List<u8> {
  u32_bytes(order, u32.wrap(node.x)) + u32_bytes(order, u32.wrap(node.y))
}

spec fn u32_bytes(order: ByteOrder, number: u32) -> List<u8> {
  claim result.size == 4

  in_order(order, big_endian_bytes(number, 4))
}

spec fn i64_bytes(order: ByteOrder, number: Int) -> List<u8> {
  claim result.size == 8

  in_order(order, big_endian_bytes(Int(u64.wrap(number)), 8))
}

spec fn in_order(order: ByteOrder, highest_first: [u8]) -> List<u8> {
  if order == :big { highest_first } else { highest_first.reversed() }
}

// The format has 32 bits for the number of grids, and for the size of a name.
spec fn has_sizes_that_fit(set: GridSet) -> Bool {
  set.grids.size <= 0xffff_ffff and every grid in set.grids { grid.name.size <= 0xffff_ffff }
}

spec fn has_shape(rows: [List<Shift>], count: Int, columns: Int) -> Bool {
  rows.size == count and every row in rows { row.size == columns }
}

proof fn size_of_rows(order: ByteOrder, rows: [List<Shift>], columns: Int) {
  require every row in rows { row.size == columns }

  claim rows_bytes(order, rows).size == 8 * columns * rows.size

  if rows.last() is some(last) {
    size_of_row(order, last)
    size_of_rows(order, rows[..rows.size - 1], columns)
  }
}

proof fn size_of_row(order: ByteOrder, row: [Shift]) {
  claim row_bytes(order, row).size == 8 * row.size
}

proof fn next_grid(order: ByteOrder, grids: [Grid], at: Int, bytes: [u8], rest: [u8]) {
  require 0 <= at < grids.size
  require bytes.starts_with(grids_bytes(order, grids)),
    bytes == grids_bytes(order, grids[..at]) + rest

  claim rest.starts_with(grid_bytes(order, grids[at]))

  prove grids == grids[..at] + [grids[at]] + grids[at + 1..]
}

// The grid file's bytes. README.md has the layout.
import crc
import cursor { ByteOrder, Cursor }
import ./geometry { Rect }
import ./grid { Axis, Grid, Name, NodeCount, Shift }
import ./grid_set { GridSet, Misfit }

part layout

const magic = "SHFG"
const byte_order_mark: u16 = 0x0102
const version: u16 = 1
const checksum_size = 4
const node_size = 8

pub data GridFile { order: ByteOrder, set: GridSet }

pub type Unreadable =
  | not_a_grid_file
  | unknown_version(u16)
  | bad_checksum
  | wrong_size
  | bad_district
  | no_grids
  | bad_name
  | bad_axis
  | misfit(Misfit)

pub Unreadable is Shown {
  fn text(self) -> Text {
    match self {
      :not_a_grid_file => "it isn't a shift grid file"
      :unknown_version(found) => "it has version {found} of the format, and not {version}"
      :bad_checksum => "it's damaged or incomplete: its checksum doesn't match"
      :wrong_size => "it's damaged: its size doesn't match its grids"
      :bad_district => "it's damaged: it has an impossible district"
      :no_grids => "it's damaged: it has no grids"
      :bad_name => "it's damaged: a grid has an impossible name"
      :bad_axis => "it's damaged: a grid has an impossible origin, spacing or size"
      :misfit(misfit) => "it's damaged: {misfit}"
    }
  }
}

pub fn encode(file: GridFile) -> List<u8> {
  claim result == file_bytes(file) and has_sizes_that_fit(file.set)

  var writer = Writer { order: file.order, bytes: copy magic.bytes }
  writer.put_u16(byte_order_mark)
  writer.put_u16(version)
  writer.put_set(file.set)
  writer.put_u32(crc.crc32(0, writer.bytes))
  writer.bytes
}

type Writer { order: ByteOrder, bytes: List<u8> }

fn Writer.put_u16(edit self, number: u16) {
  if @order == :big { @bytes.put_be16(number) } else { @bytes.put_le16(number) }
}

fn Writer.put_u32(edit self, number: u32) {
  claim @bytes == old @bytes + u32_bytes(@order, number)

  if @order == :big { @bytes.put_be32(number) } else { @bytes.put_le32(number) }
}

fn Writer.put_i64(edit self, number: Int) {
  claim @bytes == old @bytes + i64_bytes(@order, number)

  bits = u64.wrap(number)
  if @order == :big { @bytes.put_be64(bits) } else { @bytes.put_le64(bits) }
}

fn Writer.put_set(edit self, set: GridSet) {
  claim @bytes == old @bytes + set_bytes(@order, set) and has_sizes_that_fit(set)

  @put_i64(set.district.x.low)
  @put_i64(set.district.y.low)
  @put_i64(set.district.x.high)
  @put_i64(set.district.y.high)
  @put_u32(u32(set.grids.size))
  spec start = @bytes
  for i, grid in set.grids {
    invariant @bytes == start + grids_bytes(@order, set.grids[..i])

    @put_grid(grid)
  }
}

fn Writer.put_grid(edit self, grid: Grid) {
  claim @bytes == old @bytes + grid_bytes(@order, grid) and grid.name.size <= 0xffff_ffff

  @put_u32(u32(grid.name.size))
  @bytes.extend(grid.name)
  @put_axis(grid.x)
  @put_axis(grid.y)
  spec start = @bytes
  for i, row in grid.rows {
    invariant @bytes == start + rows_bytes(@order, grid.rows[..i])

    @put_row(row)
  }
}

fn Writer.put_axis(edit self, axis: Axis) {
  claim @bytes == old @bytes + axis_bytes(@order, axis)

  @put_i64(axis.start)
  @put_i64(axis.step)
  @put_u32(u32(axis.count))
}

fn Writer.put_row(edit self, row: [Shift]) {
  claim @bytes == old @bytes + row_bytes(@order, row)

  for node in row {
    @put_u32(u32.wrap(node.x))
    @put_u32(u32.wrap(node.y))
  }
}

pub fn decode(bytes: [u8]) -> GridFile fails Unreadable {
  claim never panics

  // Nothing is accepted but the very bytes that would be written.
  claim if succeeds {
    bytes == file_bytes(result) and has_sizes_that_fit(result.set)
  }

  // Those bytes are always accepted, unless more follow them.
  claim every file: GridFile {
    if has_sizes_that_fit(file.set) and bytes.starts_with(file_bytes(file)) {
      if bytes.size == file_bytes(file).size { succeeds and result == file } else { fails }
    }
  }

  read_file(bytes) catch failure {
    fail match failure {
      Unreadable(reason) => reason
      cursor.Error(_) => Unreadable.wrong_size
      Misfit(misfit) => Unreadable.misfit(misfit)
    }
  }
}

fn read_file(bytes: [u8]) -> GridFile {
  claim if succeeds {
    bytes == file_bytes(result) and has_sizes_that_fit(result.set)
  }

  claim every file: GridFile {
    if has_sizes_that_fit(file.set) and bytes.starts_with(file_bytes(file)) {
      if bytes.size == file_bytes(file).size { succeeds and result == file } else { fails }
    }
  }

  if not bytes.starts_with(magic) { fail Unreadable.not_a_grid_file }
  order = byte_order_of(bytes) else fail Unreadable.not_a_grid_file
  body = bytes[..bytes.size - checksum_size]
  var input = cursor.new(body), trailer = cursor.new(bytes[body.size..])
  if read_u32(edit trailer, order) != crc.crc32(0, body) { fail Unreadable.bad_checksum }

  _ = input.bytes(magic.size + 2)
  found_version = input.u16(order)
  if found_version != version { fail Unreadable.unknown_version(found_version) }
  prove body == header_bytes(order) + input.rest

  set = read_set(edit input, order)
  if not input.is_at_end() { fail Unreadable.wrong_size }
  GridFile { order, set }
}

fn byte_order_of(bytes: [u8]) -> ByteOrder? {
  if bytes.be16(magic.size) == byte_order_mark { return :big }
  if bytes.le16(magic.size) == byte_order_mark { return :little }
  none
}

fn read_set(edit input: Cursor, order: ByteOrder) -> GridSet {
  claim if succeeds {
    old input.rest == set_bytes(order, result) + input.rest and has_sizes_that_fit(result)
  }

  claim every written: GridSet {
    if has_sizes_that_fit(written) and (old input.rest).starts_with(set_bytes(order, written)) {
      succeeds and result == written
    }
  }

  district = read_district(edit input, order)
  grid_count = read_u32(edit input, order)
  if grid_count == 0 { fail Unreadable.no_grids }

  spec start = input.rest
  prove every written: GridSet {
    if has_sizes_that_fit(written) and (old input.rest).starts_with(set_bytes(order, written)) {
      written.district == district
        and written.grids.size == grid_count
        and start.starts_with(grids_bytes(order, written.grids))
        and start.starts_with(grid_bytes(order, written.grids[0]))
    }
  } by {
    next_grid(order, written.grids, 0, start, start)
  }

  var set = GridSet.new(read_grid(edit input, order), district)
  for i in 1..grid_count {
    invariant set.district == district and set.grids.size == i and has_sizes_that_fit(set)
    invariant start == grids_bytes(order, set.grids) + input.rest
    invariant every written: GridSet {
      if has_sizes_that_fit(written) and (old input.rest).starts_with(set_bytes(order, written)) {
        set.grids == written.grids[..i]
      }
    }

    prove every written: GridSet {
      if has_sizes_that_fit(written) and (old input.rest).starts_with(set_bytes(order, written)) {
        input.rest.starts_with(grid_bytes(order, written.grids[i]))
      }
    } by {
      next_grid(order, written.grids, i, start, input.rest)
    }

    set.insert(read_grid(edit input, order))
  }

  set
}

fn read_district(edit input: Cursor, order: ByteOrder) -> Rect {
  claim if succeeds { old input.rest == district_bytes(order, result) + input.rest }
  claim every district: Rect {
    if district.has_area() and (old input.rest).starts_with(district_bytes(order, district)) {
      succeeds and result == district
    }
  }

  west = read_i64(edit input, order)
  south = read_i64(edit input, order)
  east = read_i64(edit input, order)
  north = read_i64(edit input, order)
  Rect.checked(west, south, east, north) else fail Unreadable.bad_district
}

fn read_grid(edit input: Cursor, order: ByteOrder) -> Grid {
  claim if succeeds {
    old input.rest == grid_bytes(order, result) + input.rest and result.name.size <= 0xffff_ffff
  }

  claim every grid: Grid {
    if grid.name.size <= 0xffff_ffff and (old input.rest).starts_with(grid_bytes(order, grid)) {
      succeeds and result == grid
    }
  }

  name = read_name(edit input, order)
  x = read_axis(edit input, order)
  y = read_axis(edit input, order)
  prove every grid: Grid {
    if grid.name.size <= 0xffff_ffff and (old input.rest).starts_with(grid_bytes(order, grid)) {
      grid.x == x
        and grid.y == y
        and input.rest.starts_with(rows_bytes(order, grid.rows))
        and input.rest.size >= 8 * x.count * y.count
    }
  } by {
    size_of_rows(order, grid.rows, grid.x.count)
  }

  prove if input.rest.size >= 8 * x.count * y.count {
    x.count <= input.remaining() / node_size / y.count
  }

  // The counts come from the file, so see that the nodes are there before making room for them.
  if x.count > input.remaining() / node_size / y.count { fail Unreadable.wrong_size }
  Grid { name, x, y, rows: read_rows(edit input, order, y.count, x.count) }
}

fn read_name(edit input: Cursor, order: ByteOrder) -> Name {
  claim if succeeds {
    old input.rest == name_bytes(order, result) + input.rest and result.size <= 0xffff_ffff
  }

  claim every name: Name {
    if name.size <= 0xffff_ffff and (old input.rest).starts_with(name_bytes(order, name)) {
      succeeds and result == name
    }
  }

  size = read_u32(edit input, order)
  text = input.bytes(size).utf8() else fail Unreadable.bad_name
  Name.of(text) else fail Unreadable.bad_name
}

fn read_axis(edit input: Cursor, order: ByteOrder) -> Axis {
  claim if succeeds { old input.rest == axis_bytes(order, result) + input.rest }
  claim every axis: Axis {
    if (old input.rest).starts_with(axis_bytes(order, axis)) { succeeds and result == axis }
  }

  start = read_i64(edit input, order)
  step = read_i64(edit input, order)
  Axis.checked(start, step, read_u32(edit input, order)) else fail Unreadable.bad_axis
}

fn read_rows(
  edit input: Cursor,
  order: ByteOrder,
  count: NodeCount,
  columns: NodeCount,
) -> List<List<Shift>> {
  claim if succeeds {
    result.size == count and every row in result { row.size == columns }
  }

  claim if succeeds { old input.rest == rows_bytes(order, result) + input.rest }
  claim every written: List<List<Shift>> {
    if has_shape(written, count, columns)
        and (old input.rest).starts_with(rows_bytes(order, written)) {
      succeeds and result == written
    }
  }

  var rows = List<List<Shift>>()
  for i in 0..count {
    invariant old input.rest == rows_bytes(order, rows) + input.rest
    invariant every written: List<List<Shift>> {
      if has_shape(written, count, columns)
          and (old input.rest).starts_with(rows_bytes(order, written)) {
        rows == written[..i]
      }
    }

    rows.push(read_row(edit input, order, columns))
  }

  rows
}

fn read_row(edit input: Cursor, order: ByteOrder, columns: NodeCount) -> List<Shift> {
  claim if succeeds {
    result.size == columns and old input.rest == row_bytes(order, result) + input.rest
  }

  claim every written: List<Shift> {
    if written.size == columns and (old input.rest).starts_with(row_bytes(order, written)) {
      succeeds and result == written
    }
  }

  var row = List<Shift>()
  row.reserve(columns)
  for i in 0..columns {
    invariant row.size == i and old input.rest == row_bytes(order, row) + input.rest
    invariant every written: List<Shift> {
      if written.size == columns and (old input.rest).starts_with(row_bytes(order, written)) {
        row == written[..i]
      }
    }

    row.push(read_node(edit input, order))
  }

  row
}

fn read_node(edit input: Cursor, order: ByteOrder) -> Shift {
  claim if succeeds { old input.rest == node_bytes(order, result) + input.rest }
  claim every node: Shift {
    if (old input.rest).starts_with(node_bytes(order, node)) { succeeds and result == node }
  }

  Shift { x: i32.wrap(read_u32(edit input, order)), y: i32.wrap(read_u32(edit input, order)) }
}

fn read_u32(edit input: Cursor, order: ByteOrder) -> u32 {
  claim if succeeds { old input.rest == u32_bytes(order, result) + input.rest }
  claim every number: u32 {
    if (old input.rest).starts_with(u32_bytes(order, number)) { succeeds and result == number }
  }

  input.u32(order)
}

fn read_i64(edit input: Cursor, order: ByteOrder) -> Int {
  claim if succeeds { old input.rest == i64_bytes(order, result) + input.rest }
  claim every number: Int {
    if (old input.rest).starts_with(i64_bytes(order, number)) { succeeds and result == number }
  }

  Int.wrap(input.u64(order))
}

import ./samples { District, Sketch, flat, rect, set_of, small_world }

fn sample(order: ByteOrder) -> List<u8> {
  encode(GridFile { order, set: set_of([flat("a", 0, 0, 50, 1), flat("b", 10, 10, 5, 1)]) })
}

// Replaces the checksum, so that the damage before it gets as far as the parser.
fn resealed(body: [u8]) -> List<u8> { body + crc.crc32(0, body).be_bytes() }

test "the layout, worked by hand" {
  order = each(ByteOrder.all)
  axis_fields: List<List<u8>> = [
    [0xff, 0xff, 0xff, 0xff, 0xff, 0xff, 0xff, 0xfe],
    [0, 0, 0, 0, 0, 0, 1, 3],
    [0, 0, 0, 2],
  ]
  var fields: List<List<u8>> = [[1, 2], [0, 1]]
  for edge in [u8(1), 2, 3, 4] { fields.push([0, 0, 0, 0, 0, 0, 0, edge]) }
  fields += [[0, 0, 0, 1], [0, 0, 0, 1], ['a']]
  fields += axis_fields + axis_fields
  for _ in 0..4 { fields += [[0xff, 0xff, 0xff, 0xfb], [0, 0, 0, 0]] }

  var expected = copy "SHFG".bytes
  for field in fields {
    expected += if order == :big { field } else { field.reversed() }
  }

  checksum = crc.crc32(0, expected)
  expected.extend(if order == :big { checksum.be_bytes() } else { checksum.le_bytes() })

  file = GridFile {
    order,
    set: GridSet.new(flat("a", -2, -2, 259, 1, shift: -5), rect(1, 2, 3, 4)),
  }

  expect encode(file) == expected
  expect decode(expected) == file
}

test "a file reads back the same in either byte order" (
  sketches: List<Sketch>,
  seed: u32,
  district: District?,
  order: ByteOrder,
) {
  var set = small_world(sketches, seed)
  if district is some(wanted) { set = set.trimmed(wanted.rect()) }
  file = GridFile { order, set }
  expect decode(encode(file)) == file
}

test "a flipped bit, a lost end or an extra byte is refused" {
  bytes = sample(each(ByteOrder.all))
  expect decode(bytes + [0]) fails _
  for at in 0..bytes.size {
    expect decode(bytes[..at]) fails _
    for bit in 0..8 {
      var damaged = copy bytes
      damaged[at] ^= u8(1) << bit
      expect decode(damaged) fails _
    }
  }
}

// A big-endian file with one byte changed.
fn with_byte(at: Int, byte: u8) -> List<u8> {
  var body = sample(:big)
  body.truncate(body.size - checksum_size)
  body[at] = byte
  resealed(body)
}

const first_grid = 44
const grid_size = 77

test "a right checksum doesn't excuse impossible contents" {
  expect decode(with_byte(0, 'X')) fails :not_a_grid_file
  expect decode(with_byte(7, 2)) fails :unknown_version(2)
  expect decode(with_byte(8, 0)) fails :bad_district
  expect decode(with_byte(first_grid - 1, 0)) fails :no_grids
  expect decode(with_byte(first_grid - 1, each(u8(1), 3))) fails :wrong_size
  expect decode(with_byte(first_grid + 4, each(u8(' '), 0xff))) fails :bad_name
  expect decode(with_byte(first_grid + 5, 0x7f)) fails :bad_axis
  expect decode(with_byte(first_grid + 21, 0xff)) fails :wrong_size
  expect decode(with_byte(first_grid + grid_size + 12, 46)) fails :misfit(:not_inside_base(_, _))
}

test "whatever is accepted is written back byte for byte" (position: u16, byte: u8) {
  bytes = with_byte(position % (first_grid + 2 * grid_size), byte)
  file = decode(bytes) catch _ { return }
  expect encode(file) == bytes
}

fn binary(header: Str, samples: [u8]) -> List<u8> { concat([header, samples]) }

test "text and binary pictures read the same" {
  text = decode("P3 # a comment\n2 1\n255\n255 0 0 # red\n 0 10 255\n")
  expect text.width == 2 and text.height == 1
  expect text.color_at(0, 0) == [1.0, 0.0, 0.0]
  expect decode(binary("P6\n2 1\n255\n", [255, 0, 0, 0, 10, 255])) == text
  expect decode(binary("P6 2 1 65535#c\n", [255, 255, 0, 0, 0, 0, 0, 0, 10, 10, 255, 255])) == text
}

test "a gray pixel sets all three channels, in rows from the top" {
  picture = decode("P2 2 2 1  0 1  0 0")
  expect picture.color_at(1, 0) == [1.0; 3] and picture.color_at(0, 1) == [0.0; 3]
  expect decode(binary("P5 2 2 1\n", [0, 1, 0, 0])) == picture
}

test "a first binary sample may look like a blank or a comment" {
  sample = each(u8('\n'), ' ', '#')
  expect decode(binary("P5 1 1 255\n", [sample])) == decode("P2 1 1 255 {sample}")
}

test "values are sRGB, so middle gray is about a fifth of the light" {
  expect (decode("P2 1 1 255 128").color_at(0, 0)[0] - 0.2158).abs() < 0.0001
}

test "all around a picture is black" {
  (x, y) = each((-1, 0), (1, 0), (0, -1), (0, 1))
  expect decode("P2 1 1 1 1").color_at(x, y) == [0.0; 3]
}

test "a damaged picture is refused" {
  expect decode(each("", "P4 1 1 1", "P22 1 1 1")) fails :not_netpbm
  expect decode(each("P2 0 1 1 0", "P2 1 -1 1 0", "P2 1 1 65536 0", "P2 1 1")) fails :bad_header
  expect decode(
    each("P3 1 1 1 0 0", "P6 1 1 255\nab", "P5 1 1 256\na", "P5 1 1 9")
  ) fails :cut_short
  expect decode("P6 200000000 200000000 255\nabc") fails :cut_short
  expect decode(each("P2 1 1 9 10", "P2 1 1 9 x", "P5 1 1 9\na")) fails :bad_sample
  expect decode(each("P2 1 1 9 1 1", "P5 1 1 255\nab")) fails :too_long
}

test "a spare blank before binary pixels is refused, even if the last one looks like a blank" {
  header = each("P6\r\n1 1\r\n255\r\n", "P6 1 1 255 \n")
  expect decode(binary(header, [255, 0, each(u8(' '), '\n', '#', 33)])) fails :too_long
}

table Sample | value: u8 {
  tab        | 9
  line_feed  | 10
  carriage   | 13
  space      | 32
  hash       | 35
  black      | 0
  white      | 255
}

test "a binary picture is read as it was written or is refused, whatever is around its pixels" (
  samples: [Sample; 3],
) {
  values = samples.map(sample => sample.value)
  written = decode("P3 1 1 255 {values[0]} {values[1]} {values[2]}")
  gap = each("\n", " ", "#c\n", "\r\n", " \n", "\n\n\n", "\n#\n", "#c\r\n")
  tail = each("", "\n", "\r\n", "#c")
  read = decode(concat(["P6 1 1 255", gap, values, tail])) catch _ {
    // A well-formed file is never refused. Nor is a line end after it, if that leaves no doubt.
    is_well_formed = gap is "\n" | " " | "#c\n"
    is_plain = tail is "\n" | "\r\n" and samples[0] is :black | :white
    expect not (is_well_formed and (tail == "" or is_plain))
    return
  }

  expect read == written
}

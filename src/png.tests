import codec

test "a small picture has the same bytes as one made with Python's zlib" {
  expect codec.hex(encode(Image { width: 1, height: 2, rgb: [255, 0, 0, 1, 2, 3] }))
    == "89504e470d0a1a0a0000000d494844520000000100000002080200000016e321700000001349"
      + "4441547801010800f7ff00ff000000010203070b010606ce2e320000000049454e44ae426082"
}

test "only the last block is marked as the last, even if it's full" {
  stream = store_as_zlib(List.filled(2 * max_block, u8(7)))
  expect stream[2..7] == [0, 0xff, 0xff, 0, 0]
  expect stream[max_block + 7..max_block + 12] == [1, 0xff, 0xff, 0, 0]
  expect stream.size == 2 + 2 * (5 + max_block) + 4
}

fn starts(regions: Regions, map_size: Size) -> List<Size> {
  var blocks = Blocks(regions, map_size), found = List<Size>()
  while blocks.next() is some(start) { found.push(start) }
  found
}

test starts {
  0, 1024       => []
  0b101, 1024   => [0, 256]
  0b101, 256    => [0]
  0b11, 16_512  => [0, 8192, 16_384, 128, 8320]
  1 << 63, 8192 => [8064]
}

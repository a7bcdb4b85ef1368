expect rgba(0x11, 0x22, 0x33, 0x44) == 0x4411_2233
expect rgba(0x11, 0x22, 0x33) == 0xff11_2233

test "half of red over blue is purple" { expect blend(0x80ff_0000, 0xff00_00ff) == 0xff80_007f }

test "a transparent pixel's color is ignored, and a solid one hides what's under it" {
  expect blend(0x00ff_ffff, 0x1234_5678) == 0x1234_5678
  expect blend(0xff01_0203, 0x1234_5678) == 0xff01_0203
}

test "a transparent canvas gets colors that are multiplied by their alpha" {
  expect blend(0x80ff_8000, 0) == 0x8080_4000
}

test "white takes the team's color, and gray takes a darker shade of it" {
  expect tint(0xffff_ffff, 0x00c8_6400) == 0xffc8_6400
  expect tint(0x4080_8080, 0xffc8_6400) == 0x4064_3200
}

// Writes 0xAARRGGBB pixels as a .bmp file, which nearly every picture viewer opens.

const headers_size = 54

pub fn encode(pixels: [u32], width: Int, height: Int) -> List<u8> {
  require pixels.size == width * height

  var file = copy "BM".bytes
  for field in [headers_size + 4 * pixels.size, 0, headers_size, 40, width, height] {
    file.put_le32(u32(field))
  }

  file.put_le16(1)   // One plane,
  file.put_le16(32)  // of 32 bits a pixel.
  file.grow_to(headers_size, 0)
  for y in reverse 0..height {
    for pixel in pixels[y * width..(y + 1) * width] { file.put_le32(pixel) }
  }

  file
}

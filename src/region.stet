// Gathers pixels from lists that may overlap. It keeps each once, so it never outgrows the picture.
import ./ranking { Pixel }

pub type Region { pub readonly pixels: List<Pixel>, is_listed: List<Bool> }
  claim @pixels.all_distinct(pixel => pixel)
  claim every pixel: Pixel {
    @pixels.has(pixel) == (pixel < @is_listed.size and @is_listed[pixel])
  }

pub fn Region.new(area: Size) -> Region {
  claim result.pixels.is_empty()

  Region { pixels: [], is_listed: List.filled(area, false) }
}

pub fn Region.add(edit self, more: [Pixel]) {
  claim every pixel: Pixel {
    @pixels.has(pixel) == ((old @pixels).has(pixel) or more.has(pixel))
  }

  for pixel in more {
    if not @is_listed[pixel] {
      @is_listed[pixel] = true
      @pixels.push(pixel)
    }
  }
}

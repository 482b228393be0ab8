import ./helpers { Pixels, merged, small_mask }
import ./safety

test "every outline on the border is safe" (pixels: Pixels) {
  shape = merged([small_mask(pixels)])
  for_each_outline(Hull(shape.hull()), shape.rectangle(), corners => {
    expect safety.is_safe(corners, shape)
  })
}

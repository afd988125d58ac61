part of lanes

// It gives the layout's own pixel, if green fits its bits.
pub proof fn packs_as_layout(layout: Layout, red: u32, green: u32, blue: u32) {
  require green >> level_bits <= layout.top(1)
  claim Packer(layout).packed(red, green, blue)
    == layout.pack(red >> level_bits, green >> level_bits, blue >> level_bits)

  unfold layout.top(1)
}

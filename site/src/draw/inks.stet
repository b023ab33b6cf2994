// The colors that mean something. style.css gives the panel's charts the same ones.
import shading { srgb }

pub const bike = srgb(0x008f8a)
pub const walker = srgb(0xe0244a)
pub const overflow = srgb(0xf57c00)
pub const outline = srgb(0x22304a)
pub const vans = [srgb(0x8a3fd1), srgb(0x1f66e0), srgb(0xe0a800)]

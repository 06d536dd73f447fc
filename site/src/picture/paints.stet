// The colors that several models share.
import shading { Rgb, srgb }

pub const iron = srgb(0x3c4350)
pub const rubber = srgb(0x22252c)
pub const glass = srgb(0x41607a)
pub const chalk = srgb(0xf4f1e8)
pub const stone = srgb(0xd8cfba)
pub const lamplight = srgb(0xffcf8a)
pub const safety_orange = srgb(0xff7a1f)
pub const alarm_red = srgb(0xe23d2e)
pub const wet_concrete = srgb(0x7d8082)

// These are in the order of the plants' names, and style.css has them too.
const liveries = [srgb(0xffb01f), srgb(0x2f7de1), srgb(0xe0384f), srgb(0x14b088), srgb(0x9b5fd6)]

pub fn livery(plant: Int) -> Rgb { liveries[plant] }

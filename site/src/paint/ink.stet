// A color that can be blended, as red, green and blue from 0 to 255.
import colors { Color }
import vectors { Vec3, vec3 }

pub type Ink = Vec3<F64>

pub fn of(color: Color) -> Ink {
  vec3(F64(color.red()), F64(color.green()), F64(color.blue()))
}

pub fn to_byte(level: F64) -> u8 { u8((level + 0.5).to_int_clamped(0, 255)) }

// The colors of the day. A Light is a vector, so one can fade into another.

pub data Color { red: F64, green: F64, blue: F64 }
pub Color is vector

pub fn rgb(hex: Int) -> Color {
  Color { red: F64(hex >> 16), green: F64((hex >> 8) & 255), blue: F64(hex & 255) }
}

pub fn Color.css(self, opacity: F64 = 1.0) -> Text {
  "rgb({@red.round()} {@green.round()} {@blue.round()} / {opacity.to_fixed(2)})"
}

// `tint` multiplies the color of everything on the ground. The last four run from 0 to 1.
pub data Light {
  zenith: Color,
  horizon: Color,
  cloud: Color,
  tint: Color,
  sun: F64 = 0.0,
  sun_height: F64 = 0.0,
  mist: F64 = 0.0,
  rain: F64 = 0.0,
}

pub Light is vector

// Every morning looks the same, so that the picture never gives the weather away.
pub const dawn = Light {
  zenith: rgb(0x7f8fc4),
  horizon: rgb(0xffd9bd),
  cloud: rgb(0xf6dcd8),
  tint: rgb(0xe6d8e2),
  mist: 1.0,
}

pub const sunshine = Light {
  zenith: rgb(0x3d94dc),
  horizon: rgb(0xd9f0f2),
  cloud: rgb(0xffffff),
  tint: rgb(0xfffdf0),
  sun: 1.0,
  sun_height: 1.0,
}

pub const sunset = Light {
  zenith: rgb(0x4f86c6),
  horizon: rgb(0xffc477),
  cloud: rgb(0xffe6c4),
  tint: rgb(0xffe9c6),
  sun: 1.0,
}

pub const downpour = Light {
  zenith: rgb(0x39445a),
  horizon: rgb(0x93a1ad),
  cloud: rgb(0x566174),
  tint: rgb(0x93a2ba),
  rain: 1.0,
}

pub const night = Light {
  zenith: rgb(0x11163a),
  horizon: rgb(0x3d3a6b),
  cloud: rgb(0x2c2f5a),
  tint: rgb(0x454c80),
}

pub fn Light.toward(self, other: Light, part: F64) -> Light { self + (other - self) * part }

// How a surface of this color looks in this light.
pub fn Light.on(self, hex: Int) -> Text {
  color = rgb(hex)
  Color {
    red: color.red * @tint.red / 255.0,
    green: color.green * @tint.green / 255.0,
    blue: color.blue * @tint.blue / 255.0,
  }.css()
}

// The colors that letters are painted in, which they take in turn.

pub data Paint { fill: Literal, shade: Literal, tint: Literal }

const paints: List<Paint> = [
  Paint { fill: "#ff5d8f", shade: "#d6336c", tint: "#ffc2d4" },
  Paint { fill: "#ffb627", shade: "#e8830c", tint: "#ffe5a8" },
  Paint { fill: "#3ddc97", shade: "#12a575", tint: "#b8f5d9" },
  Paint { fill: "#4cb8ff", shade: "#2280de", tint: "#bfe4ff" },
  Paint { fill: "#b388ff", shade: "#8455e0", tint: "#e2d1ff" },
  Paint { fill: "#ff8552", shade: "#dd5426", tint: "#ffd0bb" },
]

pub const ink = "#351431"

pub fn paint_of(letter: Int) -> Paint { paints[letter.floor_mod(paints.size)] }

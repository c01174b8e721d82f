pub data Point { x: F64, y: F64 }

// The points, as an SVG polyline or polygon takes them.
pub fn points_text(points: [Point]) -> Text {
  points.map(point => "{point.x.to_fixed(1)},{point.y.to_fixed(1)}").join(" ")
}

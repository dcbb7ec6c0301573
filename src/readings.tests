test "a taper is the least hundredth of a degree that no side leans past" (piece: Piece) {
  angle = F64(taper(piece) else panic("every piece has a taper"))
  leans = [piece.width, piece.depth].map(side => {
    F64((side.top - side.bottom).abs()) / 2.0 / F64(piece.to - piece.from)
  })

  expect 0.0 <= angle <= 90.0
  expect angle == 90.0 or leans.all(lean => lean <= (angle + 1e-8).to_radians().tan())
  expect leans.any(lean => lean > (angle - 0.01).to_radians().tan())
}

import ./samples { plot }

type Length = Int where 2 <= it <= 8

test "concrete reaches every point of a slab, in order from one end to the other" (
  width: Length,
  height: Length,
  id: u8,
) {
  spread =
    Spread.of(Site { id, plot: plot(3, 3, width, height), purpose: :square, is_players: true })
  for across in -4..=4 {
    shares = List.filled_by(41, step => {
      local = vec2(F32(step - 20) / 20, F32(across) / 4) * spread.half
      spread.share_at(spread.center + local.rotate(spread.along))
    })

    expect shares[0].abs() < 0.001 and (shares[40] - 1).abs() < 0.001
    for step in 1..=40 { expect shares[step] > shares[step - 1] }
    expect (spread.share_at(spread.front_at(0.3, F32(across) / 4)) - 0.3).abs() < 0.01
  }
}

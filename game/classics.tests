// Runs a test once for each of the games that are small enough for any style.
pub fn each_game() -> Rules {
  each(
    tic_tac_toe(),
    flipping_tic_tac_toe(),
    connect_four(),
    snort(),
    small_reversi(),
    strip(9, :wins),
  )
}

test "an activity counts as seen just when it's drawn at its height" {
  activity = each(Activity.act(:attempt(:tug, 100)), :act(:fidget(:hop)), :eat, :sit, :bow)
  beat = Beat { activity, from: home, to: place_for(:tug), sets_off: 700 }
  for now in 0..=beat.ends() { expect beat.has_peaked(now) == (beat.progress(now) >= 0.35) }
}

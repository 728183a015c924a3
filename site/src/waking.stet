// A tab that's frozen isn't told what the others save, so whatever follows them has to look again
// when it wakes.
pub helper watch(on.wake) {
  task listen {
    loop {
      await Window.wait_for(["visibilitychange"])
      on.wake()
    }
  }
}

// Keeps a copy of a value in a var, which follows it except while it's paused. A handler keeps the
// parameters that it began with, so only a var can tell it of a newer value.
pub helper tracked<T: Owned + Copy + Equal>(value: T, is_paused: Bool = false) {
  pub var latest = value

  task follow {
    run while not is_paused
    restart on value

    @latest = value
  }
}

import ./faults { Crash, Faults, Split }

// Reads faults in the notation of the command line.
pub fn faults_of(crashes: [Str] = [], splits: [Str] = []) -> Faults {
  Faults {
    crashes: crashes.map(text => Crash.read(text) else panic("not a crash")),
    splits: splits.map(text => Split.read(text) else panic("not a split")),
  }
}

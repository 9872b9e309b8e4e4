// Helpers for tests that run the real main on a simulated machine. The files have the names that
// README.md gives them.
import server/scenarios
import ./main

// The arguments of a run without a ledger, and of one that prints drafts.
pub const plain = "purchases.csv returns.csv"
pub const draft = "{plain} --ledger ledger.csv"

pub fn with_files(purchases: Str, returns: Str, ledger: Str = "", scene: fn()) {
  files = [
    ("purchases.csv", purchases.bytes),
    ("returns.csv", returns.bytes),
    ("ledger.csv", ledger.bytes),
  ]

  scenarios.run(main.main, autostart: false, files: files, scene)
}

// Each line that isn't blank, with one space between its words, as the model gives them.
pub fn words_of(notes: Str) -> List<Text> {
  notes.lines().filter(line => not line.is_blank()).map(line => line.words().list().join(" "))
}

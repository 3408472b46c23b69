// README.md prints the programs in examples/, so their tests are tests of what a reader copies.

const readme: [u8] = embed "../README.md"
const repair: [u8] = embed "repair.stet"
const bank: [u8] = embed "bank.stet"
const checksum: [u8] = embed "checksum.stet"

fn printed_programs() -> List<Text> {
  var programs = List<Text>()
  for block in readme.utf8_lossy().split_text("```") {
    if block.strip_prefix("stet\n") is some(program) { programs.push(program) }
  }

  programs
}

// Outside the package, its name has a scope.
fn as_importer_writes(example: [u8]) -> Text {
  example.utf8_lossy().replace("import crosswire", "import local/crosswire")
}

test "the README's programs are the examples, letter for letter" {
  expect printed_programs()
    == [as_importer_writes(repair), as_importer_writes(checksum), as_importer_writes(bank)]
}

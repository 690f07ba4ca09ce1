import ./rules/afternoons

test "the downloads differ only in their separators and decimal marks" (seed: u32) {
  for current in afternoons.plans(seed, each(false, true)) {
    french = write(current.sheet, :french)
    expect not french.has('.')
    expect french.replace(",", ".").replace(";", ",") == write(current.sheet, :plain)
  }
}
